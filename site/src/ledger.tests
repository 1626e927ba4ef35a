import test_tabs { BrowserTab, css, open_tab }
import ./helpers { feed, scrape_all, visit }

with test_tabs

test "the ledger has each trouble in its one place" {
  tab = open_tab("/")
  tab.click("Scrape off the holey purse")
  feed(tab, :goose, :nell)
  expect tab.texts(css(".ledger small")) == [
    "The town: Bridge Street",
    "Nell: the forecast",
    "The town: the water main",
    "on toast",
    "The town: the roof vote",
    "The town: Lovers’ Walk",
  ]
}

// A test can't ask for a font's weight, but words in bold are wider than the same words without.
fn place_widths(tab: BrowserTab) -> List<F64> {
  tab.bounding_boxes(css(".ledger small")).map(box => box.width)
}

fn wider(widths: [F64], plain: [F64]) -> List<Trouble> {
  Trouble.all.filter(trouble => widths[Int(trouble)] > plain[Int(trouble)])
}

test "just the places in the life that's showing are in bold" {
  tab = open_tab("/")
  scrape_all(tab, [:purse, :goose])
  feed(tab, :carousel, :odile)
  at_odiles = place_widths(tab)
  expect tab.texts(css(".ledger .here span")) == ["Carousel"]
  visit(tab, :town)
  in_town = place_widths(tab)
  expect tab.texts(css(".ledger .here span")) == ["Jam", "Pipe", "Meeting"]

  visit(tab, :bram)
  expect wider(at_odiles, place_widths(tab)) == [:carousel]
  expect wider(in_town, place_widths(tab)) == [:jam, :pipe, :meeting]
}
