import test_tabs { BrowserTab, css, open_tab, wait }
import ./rules/lives { Life }
import ./rules/troubles { Trouble }
import ./helpers {
  choose, feed, feed_all, most_of_tuesday, ledger, life_in_window, notice, score, today, scrape,
  visit,
}
import ./phones { expect_notice_in_sight, fits, open_phone }

with test_tabs

test "a first visit opens Monday, and the week lists seven days" {
  tab = open_tab("/")
  expect today(tab) == "Monday" and tab.count(css(".map [data-trouble]")) == 6
  tab.click("Week")
  expect tab.texts(css(".day-card .weekday"))
    == ["Monday", "Tuesday", "Wednesday", "Thursday", "Friday", "Saturday", "Sunday"]
  expect tab.texts(css(".day-card .story")) == Weekday.all.map(it => Text(diary.story(it)))
  expect tab.texts(css(".day-card .absences")) == [
    "Everyone’s in", "Away: Asha and Nell", "Away: Odile", "Away: Odile and Augustus",
    "Away: Tomas", "Away: Asha", "Away: Bram, Tomas and Asha",
  ]
  expect tab.texts(css(".day-card .order")) == [
    "No order",
    "No order",
    "Order: Tomas’s savings at least 200%",
    "Order: Sam at least 200%",
    "Order: The cold vault at most 40%",
    "Order: The till at least 200%",
    "Order: Nell’s hull at least 200%",
  ]
  expect tab.texts(css(".day-card .par")) == [8, 6, 8, 8, 9, 9, 11].map(par => "Par {par}")
  expect tab.count(css(".no-best")) == 7 and tab.count(css(".best")) == 0
}

test "choosing a day begins its morning, Undo takes that back, and other tabs follow" {
  tab = open_tab("/")
  tab.click("Scrape off the traffic jam")
  tab.click("Scrape off the stubborn goose")
  visit(tab, :bram)
  choose(tab, :sunday)
  expect today(tab) == "Sunday" and tab.count(css(".slice")) == 0
  expect life_in_window(tab) == "Map: The town" and tab.count(css(".map [data-trouble]")) == 6

  tab.click("Undo")
  expect today(tab) == "Monday" and tab.count(css(".slice")) == 2

  early = open_tab("/")
  choose(tab, :thursday)
  for other in [early, open_tab("/")] {
    expect today(other) == "Thursday" and ledger(other, :jam) == "Bram: the rumor"
    expect other.texts(css("[data-seat=bram] .mood")) == ["Delighted"]
    expect score(other) == "1 of 5 delighted"
  }
}

test "Undo doesn't bring back a day with an absent life in the window" {
  tab = open_tab("/")
  choose(tab, :sunday)
  choose(tab, :monday)
  visit(tab, :bram)
  tab.click("Undo")
  expect today(tab) == "Sunday" and life_in_window(tab) == "Map: The town"
}

test "choosing the same day begins it again, with no slices served" {
  tab = open_tab("/")
  feed(tab, :jam, :bram)
  choose(tab, :monday)
  tab.click("Close up")
  expect tab.has_text(css(".summary"), "served 0 slices")
}

test "Saturday begins with the troubles out of town, and starts over that way" {
  tab = open_tab("/")
  choose(tab, :saturday)
  expect notice(tab) == "It’s Saturday morning. The town slept well. Its troubles went visiting."
  expect tab.texts(css("[data-seat=town] .mood")) == ["Delighted"]
  expect score(tab) == "1 of 6 delighted"
  tab.reload()
  expect notice(tab).starts_with("There’s nothing to scrape here.")
  tab.click("Scrapbook")
  expect tab.is_visible("0 of 44 episodes found")
  tab.click("Close")

  tab.click("Close up")
  expect tab.texts(css(".gazette h2")) == ["Café Opens; Nothing Changes"]
  tab.click("Keep serving")
  feed(tab, :jam, :town)
  tab.click("Close up")
  expect tab.texts(css(".gazette li:has(.mood.miserable):not(.life-town) h3")) == ["Bram"]
  expect tab.count(css(".gazette .mood.delighted")) == 0
  expect tab.texts(css(".gazette h2")) == ["Diners Blame Breakfast"]

  tab.click("Start over")
  expect today(tab) == "Saturday" and ledger(tab, :jam) == "Odile: chapter twelve"
}

test "a day can be chosen by keyboard, and Escape chooses none" {
  tab = open_tab("/")
  tab.press_in("Week", "enter")
  expect tab.is_focused("Monday")
  tab.press("tab")
  tab.press("enter")
  expect today(tab) == "Tuesday" and tab.is_focused("Week")

  tab.press("enter")
  expect tab.is_focused("Tuesday")
  tab.press("tab")
  tab.press("escape")
  expect today(tab) == "Tuesday" and tab.count(css(".calendar")) == 0
}

// It's all in the window, and isn't behind the counter.
fn expect_readable(tab: BrowserTab, target: Str, width: Int, height: Int) {
  box = tab.bounding_box(target)
  expect fits(box, width, height) and not box.overlaps(tab.bounding_box(css(".counter")))
}

test "on a phone held either way, a finger can choose Sunday, and read its order and the cook" {
  (width, height) = each((390, 800), (844, 390))
  tab = open_phone(width, height)
  tab.tap("Week")
  wait(1s)
  cards = tab.bounding_boxes(css(".day-card"))
  expect cards.all(card => fits(card, width, height) and cards.count(it => it.overlaps(card)) == 1)
  expect not tab.overflows_horizontally(css(".calendar, .day-card"))

  tab.tap("Sunday")
  wait(1s)
  expect tab.texts(css(".today .order")) == ["Order: Nell’s hull at least 200%"]
  expect_readable(tab, css(".today p"), width, height)
  tab.tap("What next?")
  expect_notice_in_sight(tab, "11 slices to go.")
  expect_readable(tab, css(".notice"), width, height)

  tab.tap(css("[data-seat=asha]"))
  expect_notice_in_sight(tab, "Asha is away today.")
}

test "on a small phone, the next day's order is in sight, even if the paper came at the page's foot" {
  set_time_limit(120s)
  (width, height) = each((320, 568), (568, 320))
  tab = open_phone(width, height)
  choose(tab, :tuesday)
  feed_all(tab, most_of_tuesday + [(Trouble.jam, Life.tomas)])
  tab.tap("Keep serving")
  tab.scroll_by(css(".counter"), 0, 2000)
  tab.fire_event("Close up", "click")
  tab.tap("On to Wednesday")
  wait(1s)
  expect_readable(tab, css(".today p"), width, height)
  expect not tab.overflows_horizontally(css("html"))
}
