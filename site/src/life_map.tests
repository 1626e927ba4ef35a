import test_tabs { css, open_tab }
import ./helpers { visit }

with test_tabs

test "a map names its stops and parts" {
  tab = open_tab("/")
  visit(tab, :nell)
  expect tab.texts(css(".stop-name")) == [
    "The sea", "The coastguard", "The Marigold", "The moneylender", "A sound hull", "Maggie ashore",
  ]
  expect tab.texts(css(".part-name"))
    == ["the haul", "the forecast", "the interest", "the repairs", "the postcards"]
}

test "the day begins with every trouble in the town, holding up its flow" {
  tab = open_tab("/")
  expect tab.count(css(".map [data-trouble]")) == 6
  expect tab.count(css("[data-part=bridge_street] [data-trouble=jam]")) == 1
  expect tab.count(css("[data-part=bridge_street] .queuer")) == 3
  expect tab.count(css("[data-part=bridge_street] .traveler")) == 0
  expect tab.count(css("[data-part=water_main] .upstream .traveler")) == 2
  expect tab.count(css("[data-part=water_main] .downstream .traveler")) == 1
}
