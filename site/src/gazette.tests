import test_tabs { css, open_tab }
import ./helpers { feed, notice, play_perfect_day, visit }

with test_tabs

test "the café can't close until every slice is eaten" {
  tab = open_tab("/")
  tab.click("Scrape off the stubborn goose")
  tab.click("Close up")
  expect notice(tab).starts_with("You can’t close with trouble on toast.")
  expect tab.count(css(".gazette")) == 0
  tab.click("Serve the pigeon")
  tab.click("Carry on")
  tab.click("Close up")
  expect tab.texts(css(".gazette h2")) == ["Café Opens; Nothing Changes"]
}

test "the paper reports who has what" {
  tab = open_tab("/")
  feed(tab, :jam, :bram)
  visit(tab, :town)
  feed(tab, :meeting, :odile)
  visit(tab, :town)
  feed(tab, :purse, :odile)
  expect tab.texts(css(".score")) == ["1 of 7 delighted"]

  tab.click("Close up")
  expect tab.texts(css(".summary")) == [
    "The café served 3 slices today. It delighted 1 of its 6 customers, and left 3 troubles in the town.",
  ]
  expect tab.texts(css(".gazette .mood"))[..4] == ["Miserable", "Torn", "Delighted", "As ever"]
  expect tab.texts(css(".gazette li p"))[1..4]
    == ["The endless meeting, the holey purse", "The traffic jam", "No trouble"]

  tab.click("Keep serving")
  expect tab.count(css(".gazette")) == 0 and tab.texts(css(".score")) == ["1 of 7 delighted"]
}

test "everyone can be delighted with eight slices, and then the day closes by itself" {
  tab = open_tab("/")
  play_perfect_day(tab)
  expect tab.texts(css(".gazette h2")) == ["Same Troubles as Ever; Everyone Thrilled"]
  expect tab.has_text(css(".summary"), "served {report.par} slices")
  expect tab.has_text(css(".summary"), "The cook is speechless.")
  expect tab.texts(css(".score")) == ["7 of 7 delighted"]

  tab.click("Keep serving")
  expect notice(tab).starts_with("Everyone is delighted.")
  expect tab.has_text(css("blockquote"), "Nine hours!")
  tab.click("Close up")
  tab.click("Start a new day")
  expect tab.count(css(".gazette")) == 0 and tab.texts(css(".score")) == ["0 of 7 delighted"]
}
