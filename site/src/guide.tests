import test_tabs { css, open_tab }
import ./helpers { bed_width, feed, visit }

with test_tabs

test "the guide opens and closes" {
  tab = open_tab("/")
  tab.click("How it works")
  expect tab.count(css(".guide ul li")) == 3
  tab.click("Back to the café")
  expect tab.count(css(".guide")) == 0
}

test "the guide explains the week" {
  tab = open_tab("/")
  tab.click("How it works")
  for words in [
    "seven days", "empty chair", "any order is met", "Par is", "your best", "What next?",
  ] {
    expect tab.has_text(css(".guide"), words)
  }
}

test "the guide says what becomes of leftovers" {
  tab = open_tab("/")
  tab.click("How it works")
  expect tab.has_text(css(".guide"), "The pigeon takes any leftovers home")
}

test "the guide warns that a blockage can make a small part's stream wider than a large one's" {
  tab = open_tab("/")
  visit(tab, :odile)
  expect bed_width(tab, :verses) < bed_width(tab, :chapter)
  feed(tab, :jam, :odile)
  expect bed_width(tab, :verses) > bed_width(tab, :chapter)
  tab.click("How it works")
  expect tab.has_text(css(".guide"), "A wider stream is a larger part, unless")
  expect tab.has_text(css(".guide"), "press a sign on the map")
}
