import test_tabs { css, open_tab }
import ./helpers { feed }

with test_tabs

test "the ledger has each trouble in its one place" {
  tab = open_tab("/")
  tab.click("Scrape off the holey purse")
  feed(tab, :goose, :nell)
  expect tab.texts(css(".ledger small")) == [
    "The town: Bridge Street",
    "Nell: the forecast",
    "The town: the water main",
    "on toast",
    "The town: the roof vote",
    "The town: Lovers’ Walk",
  ]
}
