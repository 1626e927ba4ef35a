import test_tabs { BrowserTab, open_tab }
import ./helpers { gauges, ledger, notice, open_after, visit }

with test_tabs

fn hint(tab: BrowserTab) -> Text {
  tab.click("Hint")
  notice(tab)
}

test "the cook asks for no slice if scraping will do, and for nothing once it's done" {
  tab = open_after([(:jam, :odile), (:goose, :odile)])
  expect gauges(tab) == ["0%", "0%", "600%"]
  expect hint(tab) == "The cook says: just scrape off the traffic jam."
  tab.click("Scrape off the traffic jam")
  expect gauges(tab) == ["0%", "150%", "150%"]
  expect hint(tab) == "The cook says: Odile needs nothing. Leave well alone."
}

test "the cook would rather scrape than serve, even if one more slice would do" {
  tab = open_after([(:pipe, :tomas), (:purse, :tomas)])
  expect gauges(tab) == ["50%", "200%", "50%"]
  expect hint(tab) == "The cook says: just scrape off the holey purse."
}

test "the cook has a trouble scraped off first, if it would spoil the slice" {
  tab = open_after([(:jam, :nell)])
  expect gauges(tab) == ["25%", "25%", "25%"]
  expect hint(tab)
    == "The cook says: scrape off the traffic jam, and then try a blockage on the interest, "
      + "from a slice that tastes of money."
}

test "the cook leaves a trouble be, if the slice will make up for it" {
  tab = open_after([(:goose, :nell)])
  expect ledger(tab, :goose) == "Nell: the forecast"
  expect hint(tab)
    == "The cook says: try a blockage on the interest, from a slice that tastes of money."
}

test "the cook offers every slice that would do" {
  tab = open_tab("/")
  visit(tab, :odile)
  expect hint(tab)
    == "The cook says: try a blockage on the reviews or an endless circle on the reviews, "
      + "from a slice that tastes of news."
  visit(tab, :bram)
  expect hint(tab)
    == "The cook says: try a blockage on the rumor, an endless circle on the rumor or a leak on "
      + "the whispers, from a slice that tastes of news."
}

test "the town needs nothing once it's clear" {
  tab = open_after([
    (:jam, :odile), (:goose, :odile), (:pipe, :bram), (:purse, :bram), (:meeting, :asha),
    (:carousel, :asha),
  ])
  visit(tab, :town)
  expect hint(tab) == "The cook says: the town needs nothing. Leave well alone."
}
