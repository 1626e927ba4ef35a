import test_tabs { BrowserTab, css, open_tab }
import ./helpers { feed, notice, scrape_all, visit }

with test_tabs

fn picked(tab: BrowserTab) -> Text? { tab.attribute(css(".slice[aria-pressed=true]"), "id") }

test "the rack goes in the list's order, and once the last scraped is eaten, its first is picked" {
  tab = open_tab("/")
  scrape_all(tab, [:purse, :goose, :carousel])
  expect [1, 2, 3].map(slot => tab.attribute(css(".slice:nth-child({slot})"), "id") else "")
    == ["slice-goose", "slice-purse", "slice-carousel"]
  expect picked(tab) == "slice-carousel"

  tab.click("Serve Odile")
  tab.click("Carry on")
  expect picked(tab) == "slice-goose"
  expect notice(tab) == "The stubborn goose is a small blockage, and tastes of news. Who’s hungry?"
}

test "the slice that's picked is the one that's served" {
  tab = open_tab("/")
  tab.click("Scrape off the burst pipe")
  tab.click("Scrape off the traffic jam")
  visit(tab, :tomas)
  expect tab.count(css("[data-part=shelving] .inviting")) == 1
  tab.click("Pick up the burst pipe, which tastes of chores")
  expect notice(tab) == "The burst pipe is a medium leak, and tastes of chores. Who’s hungry?"
  expect tab.count(css("[data-part=shelving] .inviting")) == 0
  tab.click("Serve Tomas")
  tab.click("Carry on")
  expect tab.count(css("[data-part=letters] [data-trouble=pipe]")) == 1
  expect tab.count(css(".runoff .water")) == 1
  expect tab.count(css(".slice[aria-pressed=true] [data-trouble=jam]")) == 1
}

test "a slice's spread and tag show the flavor that it has now" {
  tab = open_tab("/")
  feed(tab, :jam, :augustus)
  tab.click("Scrape off the traffic jam")
  expect tab.texts(css(".slice .tag > span")) == ["blockage", "money"]
  expect tab.count(css(".slice .money > .spread")) == 1
}
