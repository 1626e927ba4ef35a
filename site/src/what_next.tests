import test_tabs { BrowserTab, css, open_tab }
import ./helpers {
  feed_all, ledger, life_in_window, notice, open_at, open_on, score, scrape, visit,
}
import ./rules/cafe
import ./rules/lives { Life }
import ./rules/troubles { Trouble }
import ./rules/week { Weekday }

with test_tabs

fn what_next(tab: BrowserTab) -> Text {
  tab.click("What next?")
  notice(tab)
}

// Does what the words say, as a player would, and returns how many slices that served.
fn obey(tab: BrowserTab, words: Str) -> Int {
  trouble = Trouble.all.first_where(it => words.contains(it.label)) else panic("none is named")
  if words.starts_with("The cook says: scrape ") {
    part = ledger(tab, trouble).cut(':').1 else panic("it's on toast")
    expect words.contains("scrape {trouble.label} off{part}. ")
    scrape(tab, trouble)
    return 0
  }

  life = Life.all.first_where(it => words.contains("serve {trouble.label} to {it.diner}. "))
    else panic("no diner is named")
  tab.click(css("#slice-{trouble.name}"))
  tab.click("Serve {life.diner}")
  tab.click("Carry on")
  1
}

test "doing as the cook says makes each day perfect, in the slices that were stated" {
  set_time_limit(120s)
  weekday = each(Weekday.all)
  par = [8, 6, 8, 8, 9, 9, 11][Int(weekday)]
  tab = open_on(weekday)
  var left = par
  while tab.count(css(".gazette")) == 0 {
    words = what_next(tab)
    expect words.ends_with(". {left} {if left == 1 { "slice" } else { "slices" }} to go.")
    left -= obey(tab, words)
  }

  expect left == 0 and tab.has_text(css(".summary"), "served {par} slices")
  expect tab.texts(css(".gazette h2")) == ["Same Troubles as Ever; Everyone Thrilled"]
  tab.click("Keep serving")
  expect what_next(tab) == "The cook says: it’s a perfect day already."
  tab.click("Week")
  expect tab.texts(css(".best")) == ["Best {par}"]
}

test "the cook sees Tuesday's last slice through, which has to be eaten" {
  tab = open_on(:tuesday)
  feed_all(tab, helpers.most_of_tuesday)
  expect what_next(tab) == "The cook says: scrape the traffic jam off Bridge Street. 1 slice to go."
  scrape(tab, :jam)
  expect what_next(tab) == "The cook says: serve the traffic jam to Tomas. 1 slice to go."
  expect score(tab) == "5 of 5 delighted" and tab.count(css(".gazette")) == 0
  tab.click("Close up")
  expect tab.texts(css(".gazette h2")) == ["Toast Does Some Good, Experts Concede"]
}

test "the cook minds the order, even if a delighted customer has to give something up" {
  set_time_limit(120s)
  tab = open_on(:wednesday)
  feed_all(tab, helpers.delightful_wednesday)
  expect what_next(tab)
    == "The cook says: scrape the stubborn goose off the forecast. 2 slices to go."
}

test "the cook counts from where the day is" {
  tab = open_on(:friday)
  feed_all(tab, [(:purse, :augustus), (:meeting, :augustus)])
  expect what_next(tab).ends_with(". 7 slices to go.")
}

test "the cook answers from the hardest position that's been found" {
  tab = open_at(cafe.monday_with([
    (:jam, :lodged(:card)), (:goose, :lodged(:bridge_street)), (:pipe, :lodged(:bake)),
    (:purse, :toast(:affection)), (:meeting, :lodged(:small_talk)),
    (:carousel, :lodged(:roof_vote)),
  ]))
  expect what_next(tab).ends_with(". 10 slices to go.")
}

test "asking moves nothing, by mouse or by keyboard" {
  tab = open_tab("/")
  tab.click("Scrape off the traffic jam")
  tab.click("Scrape off the holey purse")
  visit(tab, :asha)
  saved = tab.stored(:local, "cafe")
  if each(true, false) { tab.click("What next?") } else { tab.press_in("What next?", "enter") }
  expect notice(tab).ends_with(" slices to go.")
  expect tab.stored(:local, "cafe") == saved and life_in_window(tab) == "Map: Asha"
  expect tab.count(css("#slice-purse[aria-pressed=true]")) == 1
  tab.click("Undo")
  expect ledger(tab, :purse) == "The town: the taxes"
}

test "the cook's advice doesn't outlast the day that it was for" {
  tab = open_tab("/")
  tab.click("Scrape off the traffic jam")
  expect what_next(tab).starts_with("The cook says")
  if each(true, false) { tab.click("Undo") } else { _ = open_on(:friday) }
  expect not notice(tab).starts_with("The cook says")
}
