import test_tabs { css, open_tab }
import ./helpers { life_in_window, notice, open_on, score, visit }

with test_tabs

test "those who are away have empty chairs, and the score leaves them out" {
  tab = open_on(:tuesday)
  expect tab.texts(css(".seat:has(.chair) .seat-name")) == ["Asha", "Nell"]
  expect tab.texts(css(".seat:has(.diner) .seat-name"))
    == ["The town", "Odile", "Bram", "Tomas", "Augustus"]
  expect score(tab) == "0 of 5 delighted"
}

test "an empty chair or its plate says who's away, and moves nothing, with or without a slice" {
  tab = open_on(:tuesday)
  if each(true, false) { tab.click("Scrape off the traffic jam") }
  visit(tab, :bram)
  saved = tab.stored(:local, "cafe")
  tab.click(css(each("[data-seat=asha]", "[data-plate=asha]")))
  expect notice(tab) == "Asha is away today."
  expect life_in_window(tab) == "Map: Bram" and tab.stored(:local, "cafe") == saved
}

test "the arrow keys get past empty chairs, and never show an absent life" {
  tab = open_on(:sunday)
  visit(tab, :odile)
  var seen = List<Text>()
  for _ in 0..4 {
    tab.press("right")
    seen.push(if notice(tab).contains("away") { notice(tab) } else { life_in_window(tab) })
  }

  expect seen
    == ["Bram is away today.", "Tomas is away today.", "Asha is away today.", "Map: Augustus"]
}

test "the window shows the town if another tab sends its customer away" {
  tab = open_tab("/")
  visit(tab, :bram)
  _ = open_on(:sunday)
  expect life_in_window(tab) == "Map: The town"
  expect tab.texts(css("[aria-selected=true] .seat-name")) == ["The town"]
}
