import test_tabs { css, open_tab, wait }
import ./helpers { bed_width, feed, ledger, scrape, visit }

with test_tabs

test "a map names its stops and parts" {
  tab = open_tab("/")
  visit(tab, :nell)
  expect tab.texts(css(".stop-name")) == [
    "The sea", "The coastguard", "The Marigold", "The moneylender", "A sound hull", "Maggie ashore",
  ]
  expect tab.texts(css(".part-name"))
    == ["the haul", "the forecast", "the interest", "the repairs", "the postcards"]
}

test "the day begins with every trouble in the town, holding up its flow" {
  tab = open_tab("/")
  expect tab.count(css(".map [data-trouble]")) == 6
  expect tab.count(css("[data-part=bridge_street] [data-trouble=jam]")) == 1
  expect tab.count(css("[data-part=bridge_street] .queuer")) == 3
  expect tab.count(css("[data-part=bridge_street] .traveler")) == 0
  expect tab.count(css("[data-part=water_main] .upstream .traveler")) == 2
  expect tab.count(css("[data-part=water_main] .downstream .traveler")) == 1
}

test "a bed is as wide as its part's size, until a blockage swells it" {
  tab = open_tab("/")
  visit(tab, :odile)
  parts: List<Part> = [:verses, :reviews, :chapter]
  expect parts.map(part => bed_width(tab, part)) == [9.0, 15.0, 21.0]
  feed(tab, :jam, :odile)
  expect parts.map(part => bed_width(tab, part)) == [27.0, 15.0, 21.0]
  expect tab.count(css("[data-part=verses] .downstream .traveler")) == 4
}

test "a trouble is on toast at once, and the knife is gone from its part a second later" {
  tab = open_tab("/")
  scrape(tab, :goose)
  expect ledger(tab, :goose) == "on toast" and tab.count(css(".rack [data-trouble=goose]")) == 1
  expect tab.count(css(".knife")) == 1 and tab.count(css("[data-part=post_round] .knife")) == 1
  wait(1s)
  expect tab.count(css(".knife")) == 0
}
