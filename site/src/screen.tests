import test_tabs { css, open_blank_tab, open_tab, wait }
import ./helpers { ledger }

with test_tabs

test "on a phone the map stands upright, the page fits, and taps can serve a slice" {
  tab = open_blank_tab()
  tab.add_touch_screen()
  tab.resize(360, 740)
  tab.visit("/")
  expect tab.attribute(css(".map"), "viewBox") == "0 0 440 680"

  for name in ["the stubborn goose", "the burst pipe", "the holey purse"] {
    tab.tap("Scrape off {name}")
  }

  wait(1s)
  expect not tab.overflows_horizontally(css("html"))
  tab.tap(css("#slice-goose"))
  tab.tap("Serve Bram")
  expect not tab.overflows_horizontally(css(".comic"))
  expect ledger(tab, :goose) == "Bram: the rumor"

  tab.resize(1000, 800)
  wait(1s)
  expect tab.attribute(css(".map"), "viewBox") == "0 0 900 440"
}

test "the map is long in a low, wide window, and tall in a narrow one" {
  tab = open_tab("/")
  for (width, height, units) in [
    (1366, 803, "1080 440"), (1366, 804, "900 440"), (960, 500, "1080 440"), (959, 500, "900 440"),
    (619, 800, "440 680"), (620, 800, "900 440"),
  ] {
    tab.resize(width, height)
    wait(1s)
    expect tab.attribute(css(".map"), "viewBox") == "0 0 {units}"
  }
}
