// In a small window, the page scrolls to whatever a player needs to see next.
import test_tabs { BrowserTab, css, open_tab, wait }
import ./helpers { ledger, store_day, visit }
import ./phones { expect_notice_in_sight, fits, open_phone }
import ./rules/cafe
import ./rules/lives { Life, Part }
import ./rules/troubles { Trouble }

with test_tabs

// The notice and the counter stay put as the page scrolls, so either could cover the part.
fn expect_in_sight(tab: BrowserTab, part: Part, width: Int, height: Int) {
  scraped = tab.bounding_box(css(".part[data-part={part.name}]"))
  expect fits(scraped, width, height)
  expect not scraped.overlaps(tab.bounding_box(css(".notice")))
  expect not scraped.overlaps(tab.bounding_box(css(".counter")))

  plates = tab.bounding_boxes(css(".plate"))
  expect plates.size == 7
  expect (plates + tab.bounding_boxes(css(".slice"))).all(box => fits(box, width, height))
}

test "on a phone held sideways, a scrape leaves the part, the slice and the plates in sight" {
  tab = open_phone(844, 390)
  tab.tap("Scrape off the stubborn goose")
  wait(1s)
  expect_in_sight(tab, :post_round, 844, 390)
  tab.tap("Serve Bram")
  expect ledger(tab, :goose) == "Bram: the rumor"
}

// A tap would first scroll to the trouble, where a player can press one that's mostly hidden.
fn scrape_after_scrolling(tab: BrowserTab, trouble: Trouble, pixels: F64) {
  tab.scroll_by(css(".counter"), 0, pixels)
  tab.fire_event("Scrape off {trouble.label}", "click")
  wait(1s)  // The knife counts toward a part's box until it has gone.
}

test "held sideways, every part is in sight once it's scraped, wherever the page was scrolled to" {
  set_time_limit(4m)
  tab = open_phone(844, 390)
  for life in Life.all {
    visit(tab, life)
    days = cafe.all_days(life)
    for part in life.parts() {
      day = days.first_where(it => it.trouble_on(part) is not none) else continue
      trouble = day.trouble_on(part) else panic("that's how the day was chosen")
      for pixels in [-2000.0, 2000.0] {
        store_day(tab, day)
        scrape_after_scrolling(tab, trouble, pixels)
        expect_in_sight(tab, part, 844, 390)
      }
    }
  }
}

test "smaller and larger phones keep it all in sight too, as the rack fills" {
  set_time_limit(120s)
  tab = open_phone(844, 390)
  for (width, height) in [(568, 320), (667, 375), (844, 390), (932, 430)] {
    tab.resize(width, height)
    tab.click("Start over")
    for trouble in [Trouble.purse, :jam, :carousel] {
      scrape_after_scrolling(tab, trouble, -2000.0)
      expect_in_sight(tab, trouble.home, width, height)
    }

    expect tab.count(css(".slice")) == 3 and not tab.overflows_horizontally(css("html"))
  }
}

// The middle of whatever has the focus is in the window, and not behind the notice or the counter.
fn expect_focus_in_sight(tab: BrowserTab) {
  (focused, notice) = (tab.bounding_box(css(":focus")), tab.bounding_box(css(".notice")))
  middle = focused.y + focused.height / 2.0
  expect 0.0 < middle < tab.bounding_box(css(".counter")).y
  if focused.overlaps(notice) { expect middle > notice.y + notice.height }
}

test "on a laptop that's zoomed in, Tab doesn't leave the focus behind the counter" {
  tab = open_tab("/")
  tab.resize(853, 480)
  tab.focus("Scrape off the stubborn goose")
  while not tab.is_focused("Scrape off the holey purse") { tab.press("tab") }
  expect_focus_in_sight(tab)
}

// Between them, these have every layout of the counter, at about its least room.
const small_windows: List<(Int, Int)> = [
  (568, 320), (853, 480), (360, 640), (900, 530), (1280, 550),
]

test "in a small window, all that Tab reaches in a life is in sight, going either way" {
  set_time_limit(4m)
  tab = open_tab("/")
  tab.set_frame_rate(4)
  tab.click("Scrape off the holey purse")  // This bares a sign, and makes the counter taller.
  stops = tab.count(css(".scene :is([tabindex='0'], button)"))
  for (width, height) in small_windows {
    tab.resize(width, height)
    tab.focus("What next?")
    tab.press("tab")
    for key in ["tab", "shift+tab"] {
      for _ in 0..stops {
        tab.press(key)
        if tab.count(css(".scene :focus")) == 1 { expect_focus_in_sight(tab) }
      }

      expect tab.is_focused(if key == "tab" { "Hint" } else { css(".scene") })
    }
  }
}

test "on a phone held sideways, a slice that's sent back is explained, even from the page's foot" {
  tab = open_phone(844, 390)
  tab.tap("Scrape off the endless meeting")
  tab.scroll_by(css(".counter"), 0, 2000)
  tab.tap("Serve Nell")
  expect_notice_in_sight(tab, "Nell sends it back.")
}

// Presses a control without scrolling to it, as low as the page goes.
fn expect_answer_in_sight(tab: BrowserTab, control: Str, words: Str) {
  tab.scroll_by(css(".counter"), 0, 2000)
  tab.fire_event(control, "click")
  expect_notice_in_sight(tab, words)
}

test "in a small window, every hint and every refusal is brought into sight" {
  set_time_limit(4m)
  tab = open_phone(844, 390)
  for (width, height) in small_windows {
    tab.resize(width, height)
    tab.click("Start over")
    expect_answer_in_sight(tab, "Serve Bram", "There’s nothing to serve.")
    for trouble in [Trouble.jam, :goose, :meeting] { scrape_after_scrolling(tab, trouble, 0.0) }
    expect_answer_in_sight(tab, "Scrape off the holey purse", "The toast rack is full.")
    expect_answer_in_sight(tab, "Serve Nell", "Nell sends it back.")
    visit(tab, :bram)  // His hint has the most offers.
    expect_answer_in_sight(tab, "Hint", "The cook says")
    expect_answer_in_sight(tab, "What next?", "slices to go.")
  }
}

test "in a small window, a long hint that asks for no flavor is brought into sight" {
  set_time_limit(120s)
  tab = open_phone(844, 390)
  helpers.choose(tab, :thursday)
  helpers.feed_all(tab, [(:goose, :asha), (:pipe, :asha), (:purse, :asha)])
  for (width, height) in small_windows {
    tab.resize(width, height)
    expect_answer_in_sight(tab, "Hint", "and then try an endless circle on the little favors. No")
  }
}
