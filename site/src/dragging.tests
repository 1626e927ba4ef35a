import test_tabs { BrowserTab, css, open_tab, wait }
import ./helpers { ledger, notice }

with test_tabs

// Scrapes off the jam, and holds it over Bram.
fn tab_in_mid_drag() -> BrowserTab {
  tab = open_tab("/")
  tab.click("Scrape off the traffic jam")
  tab.point_at(css(".slice"), 40, 40)
  tab.pointer_down()
  tab.point_at(css("[data-seat=bram]"), 50, 50)
  expect tab.count(css(".held")) == 1 and tab.count(css("[data-seat=bram].hungry")) == 1
  tab
}

test "a slice that's dropped on a diner is served" {
  tab = tab_in_mid_drag()
  tab.pointer_up()
  tab.click("Carry on")
  expect ledger(tab, :jam) == "Bram: the rumor" and tab.count(css(".held")) == 0
}

test "a slice that's dropped anywhere else goes back to the rack" {
  tab = tab_in_mid_drag()
  tab.point_at(css("h1"), 5, 5)
  tab.pointer_up()
  expect ledger(tab, :jam) == "on toast" and tab.count(css(".held")) == 0
}

test "Escape ends a drag without serving" {
  tab = tab_in_mid_drag()
  tab.press("escape")
  tab.pointer_up()
  expect ledger(tab, :jam) == "on toast" and tab.count(css(".held")) == 0
}

test "a slice that's dropped on someone with no room is sent back, and they say why" {
  tab = open_tab("/")
  tab.click("Scrape off the endless meeting")
  tab.click("Scrape off the traffic jam")
  tab.drag(css("#slice-meeting"), css("[data-plate=nell]"))
  expect notice(tab).starts_with("Nell sends it back.")
  expect tab.count(css(".slice")) == 2
}

test "a slice that's dropped at an empty place stays on toast" {
  tab = helpers.open_on(:tuesday)
  tab.click("Scrape off the traffic jam")
  tab.drag(css("#slice-jam"), css(each("[data-seat=asha]", "[data-plate=asha]")))
  expect notice(tab) == "Asha is away today."
  expect ledger(tab, :jam) == "on toast" and helpers.life_in_window(tab) == "Map: The town"
}

test "a slice that's taken back in mid-drag isn't still held when it's scraped again" {
  tab = tab_in_mid_drag()
  tab.press_in("Undo", "enter")
  tab.pointer_up()
  tab.click("Scrape off the traffic jam")
  expect tab.count(css(".held")) == 0 and tab.count(css(".hungry")) == 0
}

type Interruption =
  | served_by_keyboard
  | another_picked
  | served_in_another_tab
  | new_day_in_another_tab

test "however a drag is interrupted, letting go serves nothing and the slice isn't held again" {
  set_time_limit(120s)
  tab = tab_in_mid_drag()
  match each(Interruption.all) {
    :served_by_keyboard => {
      tab.press_in("Serve the pigeon", "enter")
      tab.press("escape")
    }
    :another_picked => tab.press_in("Scrape off the stubborn goose", "enter")
    :served_in_another_tab => open_tab("/").click("Serve the pigeon")
    :new_day_in_another_tab => open_tab("/").click("Start over")
  }

  wait(1s)
  places = tab.texts(css(".ledger small"))
  tab.pointer_up()
  expect tab.texts(css(".ledger small")) == places

  // By keyboard, since another press on the slice would begin a new drag.
  tab.press_in(css("#slice-jam, .trouble:has([data-trouble=jam])"), "enter")
  expect tab.count(css("#slice-jam[aria-pressed=true]")) == 1
  expect tab.count(css(".held, .lifted, .hungry")) == 0
}
