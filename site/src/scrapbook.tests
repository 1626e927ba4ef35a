import test_tabs { css, open_tab }
import ./helpers { ledger, open_after }

with test_tabs

test "the scrapbook begins with a gap for every episode" {
  tab = open_tab("/")
  tab.click("Scrapbook")
  expect tab.is_visible("0 of 44 episodes found") and tab.count(css(".gap")) == 44
}

test "an episode is kept once, outlasts the day, and can be read again without moving a trouble" {
  set_time_limit(120s)
  tab = open_after([(:jam, :bram), (:jam, :odile), (:goose, :bram)])
  tab.click("Start over")
  tab.reload()

  tab.click("Scrapbook")
  expect tab.is_visible("2 of 44 episodes found")
  expect tab.texts(css("button.entry")) == ["No Further Comment", "You’ll Never Guess"]
  tab.click("You’ll Never Guess")
  expect tab.texts(css("figcaption"))[0]
    == "Bram has the traffic jam on toast. It tastes of chores."
  expect tab.texts(css(".changes li"))[0] == "Funny looks: 100% → 0%"
  tab.click("Carry on")
  tab.click("Close")
  expect ledger(tab, :jam) == "The town: Bridge Street"
}

test "an episode in which nothing happened isn't kept" {
  tab = open_after([(:goose, :bram), (:pipe, :bram), (:purse, :bram)])
  tab.click("Scrapbook")
  expect tab.texts(css("button.entry")) == ["You’ll Never Guess", "The Flour Trail"]
}
