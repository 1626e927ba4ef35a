// What the card's "Hint" says.
import test_tabs { BrowserTab, css, open_tab }
import ./helpers { feed, feed_all, gauges, ledger, notice, open_after, open_on, visit }

with test_tabs

fn hint(tab: BrowserTab) -> Text {
  tab.click("Hint")
  notice(tab)
}

test "the cook asks for no slice if scraping will do, and for nothing once it's done" {
  tab = open_after([(:jam, :odile), (:goose, :odile)])
  expect gauges(tab) == ["0%", "0%", "600%"]
  expect hint(tab) == "The cook says: just scrape off the traffic jam."
  tab.click("Scrape off the traffic jam")
  expect gauges(tab) == ["0%", "150%", "150%"]
  expect hint(tab) == "The cook says: Odile is delighted already."
}

test "the cook would rather scrape than serve, even if one more slice would do" {
  tab = open_after([(:pipe, :tomas), (:purse, :tomas)])
  expect gauges(tab) == ["50%", "200%", "50%"]
  expect hint(tab) == "The cook says: just scrape off the holey purse."
}

test "the cook has a trouble scraped off first, if it would spoil the slice" {
  tab = open_after([(:jam, :nell)])
  expect gauges(tab) == ["25%", "25%", "25%"]
  expect hint(tab)
    == "The cook says: scrape off the traffic jam, and then try a blockage on the interest, "
      + "from a slice that tastes of money."
}

test "the cook leaves a trouble be, if the slice will make up for it" {
  tab = open_after([(:goose, :nell)])
  expect ledger(tab, :goose) == "Nell: the forecast"
  expect hint(tab)
    == "The cook says: try a blockage on the interest, from a slice that tastes of money."
}

test "the cook offers every slice that would do" {
  tab = open_tab("/")
  visit(tab, :odile)
  expect hint(tab)
    == "The cook says: try a blockage on the reviews or an endless circle on the reviews, "
      + "from a slice that tastes of news."
  visit(tab, :bram)
  expect hint(tab)
    == "The cook says: try a blockage on the rumor, an endless circle on the rumor or a leak on "
      + "the whispers, from a slice that tastes of news."
}

test "the town needs nothing once it's clear" {
  tab = open_after([
    (:jam, :odile), (:goose, :odile), (:pipe, :bram), (:purse, :bram), (:meeting, :asha),
    (:carousel, :asha),
  ])
  visit(tab, :town)
  expect hint(tab) == "The cook says: the town needs nothing. Leave well alone."
}

test "a delighted customer's hint adds their own order, for as long as it's unmet" {
  set_time_limit(120s)
  tab = open_on(:wednesday)
  feed_all(tab, helpers.delightful_wednesday)
  expect hint(tab) == "The cook says: Asha is delighted already."
  visit(tab, :tomas)
  expect hint(tab)
    == "The cook says: Tomas is delighted already. The order isn’t met yet: Tomas’s savings at least 200%."

  feed(tab, :jam, :tomas)
  expect gauges(tab)[2] == "200%"
  expect hint(tab) == "The cook says: Tomas is delighted already."
}

const nells_hint_by_size = "The cook says: try a blockage on the interest. "
  + "No other part can give it the taste of money today, so it has to land there by size."

test "on Thursday, Nell's and Asha's hints ask for no flavor, and size is enough" {
  tab = open_on(:thursday)
  visit(tab, :nell)
  expect hint(tab) == nells_hint_by_size
  visit(tab, :asha)
  expect hint(tab)
    == "The cook says: try an endless circle on the little favors. "
      + "No other part can give it the taste of chores today, so it has to land there by size."

  feed_all(tab, [(:carousel, :bram), (:carousel, :asha)])
  expect ledger(tab, :carousel) == "Asha: the little favors"
  expect tab.texts(css("[data-seat=asha] .mood")) == ["Delighted"]
}

test "a hint asks for a flavor that no other part gives, while a slice on toast has it" {
  tab = open_on(:thursday)
  feed_all(tab, [(:jam, :nell), (:goose, :nell)])
  expect ledger(tab, :goose) == "Nell: the interest"
  tab.click("Scrape off the stubborn goose")
  expect hint(tab)
    == "The cook says: try a blockage on the interest, from a slice that tastes of money."

  for _ in 0..3 { tab.click("Undo") }
  expect ledger(tab, :goose) == "The town: the post round"
  expect hint(tab) == nells_hint_by_size
}

test "a hint that asks for no flavor still names the troubles to scrape off first" {
  tab = open_on(:thursday)
  feed_all(tab, [(:pipe, :nell), (:purse, :nell)])
  expect hint(tab)
    == "The cook says: scrape off the burst pipe, and then try a blockage on the interest. "
      + "No other part can give it the taste of money today, so it has to land there by size."
}

test "while Asha is away, Bram's hint leaves out the leak that would have to taste of news" {
  offers = "try a blockage on the rumor or an endless circle on the rumor, from a slice that tastes of news."
  tab = open_on(:tuesday)
  visit(tab, :bram)
  expect hint(tab) == "The cook says: {offers}"
  helpers.choose(tab, :saturday)
  visit(tab, :bram)
  expect hint(tab) == "The cook says: scrape off the endless meeting, and then {offers}"
}
