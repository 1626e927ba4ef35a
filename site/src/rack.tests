import test_tabs { css, open_tab }
import ./helpers { feed, notice, visit }

with test_tabs

test "the slice that's picked is the one that's served" {
  tab = open_tab("/")
  tab.click("Scrape off the burst pipe")
  tab.click("Scrape off the traffic jam")
  visit(tab, :tomas)
  expect tab.count(css("[data-part=shelving] .inviting")) == 1
  tab.click("Pick up the burst pipe, which tastes of chores")
  expect notice(tab) == "The burst pipe is a medium leak, and tastes of chores. Who’s hungry?"
  expect tab.count(css("[data-part=shelving] .inviting")) == 0
  tab.click("Serve Tomas")
  tab.click("Carry on")
  expect tab.count(css("[data-part=letters] [data-trouble=pipe]")) == 1
  expect tab.count(css(".runoff .water")) == 1
  expect tab.count(css(".slice[aria-pressed=true] [data-trouble=jam]")) == 1
}

test "a slice's spread and tag show the flavor that it has now" {
  tab = open_tab("/")
  feed(tab, :jam, :augustus)
  tab.click("Scrape off the traffic jam")
  expect tab.texts(css(".slice .tag > span")) == ["blockage", "money"]
  expect tab.count(css(".slice .money > .spread")) == 1
}
