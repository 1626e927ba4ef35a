import test_tabs { BrowserTab, css, open_tab }
import ./helpers {
  feed, feed_all, gauges, ledger, notice, open_after, open_on, score, scrape, scrape_all, visit,
}

with test_tabs

fn headline(tab: BrowserTab) -> Text { tab.texts(css(".gazette h2")).join("") }

fn has_served(tab: BrowserTab, slices: Int) -> Bool {
  tab.has_text(css(".summary"), "The café served {slices} slices today.")
}

fn pigeons_lines(tab: BrowserTab) -> List<Text> { tab.texts(css(".gazette .leftovers")) }

test "closing up takes the leftovers home with no episode, and one Undo brings them all back" {
  tab = open_tab("/")
  scrape_all(tab, [:purse, :jam])
  tab.click("Close up")
  expect tab.count(css(".comic")) == 0
  expect headline(tab) == "Café Opens; Nothing Changes" and has_served(tab, 2)
  expect pigeons_lines(tab) == ["The pigeon took home the traffic jam and the holey purse."]

  tab.click("Keep serving")
  expect tab.count(css(".slice")) == 0
  expect notice(tab) == "Scrape a trouble onto toast, or choose another diner at the counter."
  expect ledger(tab, :jam) == "The town: Bridge Street"
  expect ledger(tab, :purse) == "The town: the taxes"
  tab.click("Scrapbook")
  expect tab.is_visible("0 of 44 episodes found")
  tab.click("Close")

  tab.click("Undo")
  expect tab.is_visible("Pick up the traffic jam, which tastes of chores")
  expect tab.is_visible("Pick up the holey purse, which tastes of money")
  tab.click("Close up")
  expect has_served(tab, 2) and pigeons_lines(tab).size == 1

  tab.click("Keep serving")
  tab.click("Close up")
  expect has_served(tab, 2) and pigeons_lines(tab).is_empty()
}

test "a full rack is named in the list's order, and what was eaten stays put" {
  tab = open_after([(:jam, :bram), (:purse, :augustus)])
  scrape_all(tab, [:carousel, :pipe, :goose])
  tab.click("Close up")
  expect headline(tab) == "Toast Does Some Good, Experts Concede"
  expect has_served(tab, 5) and tab.has_text(css(".summary"), "left 4 troubles in the town.")
  expect pigeons_lines(tab)
    == ["The pigeon took home the stubborn goose, the burst pipe and the runaway carousel."]
  expect ledger(tab, :jam) == "Bram: the rumor" and ledger(tab, :purse) == "Augustus: the hoard"
}

test "a leftover spoils a day that looked delightful, until it's undone and eaten" {
  set_time_limit(120s)
  tab = open_on(:tuesday)
  feed_all(tab, helpers.most_of_tuesday)
  scrape(tab, :jam)
  expect score(tab) == "5 of 5 delighted"
  tab.click("Close up")
  expect tab.texts(css(".gazette .life-town .mood")) == ["Torn"] and has_served(tab, 6)
  expect pigeons_lines(tab) == ["The pigeon took home the traffic jam."]
  expect tab.texts(css(".gazette button")) == ["Keep serving", "Start over"]

  tab.click("Keep serving")
  tab.click("Week")
  expect tab.count(css(".best")) == 0
  tab.press("escape")
  tab.click("Undo")
  tab.click("Serve Tomas")
  tab.click("Carry on")
  expect headline(tab) == "Same Troubles as Ever; Everyone Thrilled" and has_served(tab, 6)
  expect pigeons_lines(tab).is_empty() and tab.is_visible("On to Wednesday")
}

test "on Saturday, home is still Monday's, and a reload and a second tab agree" {
  tab = open_on(:saturday)
  second = open_tab("/")
  scrape_all(tab, [:jam, :meeting])
  tab.click("Close up")
  expect headline(tab) == "Mixed Feelings on Toast" and has_served(tab, 2)
  tab.click("Keep serving")
  visit(tab, :town)
  expect gauges(tab) == ["0%", "200%", "0%"]

  tab.reload()
  for reader in [tab, second] {
    expect ledger(reader, :jam) == "The town: Bridge Street"
    expect ledger(reader, :meeting) == "The town: the roof vote"
    expect reader.count(css(".slice")) == 0
  }
}

test "a leftover whose home is taken goes next door, and turns nobody out" {
  tab = open_after([(:jam, :bram)])
  scrape(tab, :goose)
  feed(tab, :jam, :town)
  tab.click("Close up")
  expect pigeons_lines(tab) == ["The pigeon left the stubborn goose on Bridge Street."]
  expect has_served(tab, 3)
  expect ledger(tab, :jam) == "The town: the post round"
  expect ledger(tab, :goose) == "The town: Bridge Street"
}

test "the paper names the leftovers that went home, and then says where another was left" {
  tab = open_after([(:jam, :bram)])
  scrape(tab, :goose)
  feed(tab, :jam, :town)
  scrape(tab, :purse)
  tab.click("Close up")
  expect has_served(tab, 4)
  expect pigeons_lines(tab) == [
    "The pigeon took home the holey purse. The pigeon left the stubborn goose on Bridge Street.",
  ]

  tab.click(css(".gazette button", text: "Start over"))
  scrape_all(tab, [:purse, :jam])
  tab.click("Close up")
  expect pigeons_lines(tab) == ["The pigeon took home the traffic jam and the holey purse."]
}

test "two leftovers that don't get home each have a sentence, after the one that does" {
  tab = open_after([(:jam, :bram)])
  scrape(tab, :goose)
  feed_all(tab, [(:jam, :town), (:carousel, :bram)])
  scrape(tab, :meeting)
  feed(tab, :carousel, :town)
  scrape(tab, :purse)
  tab.click("Close up")
  expect has_served(tab, 7)
  expect pigeons_lines(tab) == [
    "The pigeon took home the holey purse. The pigeon left the stubborn goose on Bridge Street. "
      + "The pigeon left the endless meeting on Lovers’ Walk.",
  ]
}

test "the cook's count doesn't fall by more than the leftovers" {
  tab = open_on(:saturday)
  feed(tab, :jam, :nell)
  scrape(tab, :goose)
  tab.click("What next?")
  expect notice(tab).ends_with(". 8 slices to go.")
  tab.click("Close up")
  expect pigeons_lines(tab) == ["The pigeon left the stubborn goose on Bridge Street."]
  expect has_served(tab, 2) and not tab.has_text(css(".gazette"), "took home")
  tab.click("Keep serving")
  visit(tab, :town)
  expect gauges(tab) == ["0%", "200%", "100%"]
  expect ledger(tab, :goose) == "The town: Bridge Street"
  tab.click("What next?")
  expect notice(tab).ends_with(". 8 slices to go.")
}
