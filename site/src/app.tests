import test_tabs { css, open_tab }

with test_tabs

test "a map names its stops and parts" {
  tab = open_tab("/")
  tab.click("Nell")
  expect tab.texts(css(".stop-name")) == [
    "The sea", "The coastguard", "The Marigold", "The moneylender", "A sound hull", "Maggie ashore",
  ]
  expect tab.texts(css(".part-name"))
    == ["the haul", "the forecast", "the interest", "the repairs", "the postcards"]
}
