import test_tabs { css, open_tab }
import ./helpers { ledger, notice, visit }

with test_tabs

test "Enter on either sign reads its part, and leaves the slice and Undo as they were" {
  tab = open_tab("/")
  tab.click("Scrape off the stubborn goose")
  visit(tab, :tomas)
  sign = css("[data-part=small_talk] .socket:nth-child({each(1, 2)})")
  tab.focus("Close up")
  while not tab.is_focused(sign) { tab.press("tab") }
  tab.press("enter")
  expect notice(tab)
    == "The small talk: a small flow of news, with room for a blockage or an endless circle."

  tab.click("Serve Tomas")
  tab.click("Carry on")
  expect ledger(tab, :goose) == "Tomas: the small talk"
  tab.click("Undo")
  expect ledger(tab, :goose) == "on toast"
  tab.click("Undo")
  expect ledger(tab, :goose) == "The town: the post round"
}
