import test_tabs { BrowserTab, css, open_tab }
import ./helpers { feed, ledger, notice }

with test_tabs

test "the day outlasts a reload, with a slice's flavor" {
  tab = open_tab("/")
  feed(tab, :jam, :augustus)
  tab.click("Scrape off the traffic jam")
  tab.reload()
  expect tab.is_visible("Pick up the traffic jam, which tastes of money")
}

test "undo takes back one move at a time, and skips those that were refused" {
  tab = open_tab("/")
  expect tab.is_disabled("Undo")
  tab.click("Scrape off the endless meeting")
  tab.click("Serve Nell")
  tab.click("Serve Odile")
  tab.click("Carry on")
  expect ledger(tab, :meeting) == "Odile: the reviews"
  tab.click("Undo")
  expect ledger(tab, :meeting) == "on toast"
  tab.click("Undo")
  expect ledger(tab, :meeting) == "The town: the roof vote"
  expect tab.is_disabled("Undo")
}

test "a new day puts every trouble back in town, and can be undone" {
  tab = open_tab("/")
  feed(tab, :jam, :bram)
  tab.click("New day")
  expect tab.count(css(".map [data-trouble]")) == 6
  tab.click("New day")
  tab.click("Undo")
  expect ledger(tab, :jam) == "Bram: the rumor"
}

test "two tabs share one set of troubles, and neither undoes the other's move" {
  (first, second) = (open_tab("/"), open_tab("/"))
  first.click("Scrape off the traffic jam")
  second.click("Serve Bram")
  expect ledger(first, :jam) == "Bram: the rumor"
  expect first.is_disabled("Undo")
  first.click("Serve Odile")
  expect notice(first).starts_with("There’s nothing to serve.")
}

const others_at_home =
  `{"lodged":"water_main"},{"lodged":"taxes"},{"lodged":"roof_vote"},{"lodged":"lovers_walk"}`

fn jam_after_loading(blockages: Str) -> Text {
  tab = open_tab("/")
  tab.store(:local, "cafe", `{"places":[` + blockages + "," + others_at_home + "]}")
  tab.reload()
  ledger(tab, :jam)
}

test "a saved day that breaks a rule is replaced by a new one" {
  expect jam_after_loading(`{"lodged":"rumor"},{"lodged":"haul"}`) == "Bram: the rumor"

  at_home = "The town: Bridge Street"
  expect jam_after_loading(`{"lodged":"rumor"},{"lodged":"rumor"}`) == at_home
  expect jam_after_loading(`{"lodged":"hoard"},{"lodged":"haul"}`) == at_home
  expect jam_after_loading(`{"lodged":"rumor"}`) == at_home
}

// Loads a day on which Bram has the jam, and that says it has served this many slices.
fn open_with_servings(count: Str) -> BrowserTab {
  tab = open_tab("/")
  places = `[{"lodged":"rumor"},{"lodged":"post_round"},` + others_at_home + "]"
  tab.store(:local, "cafe", `{"places":` + places + `,"servings":` + count + "}")
  tab.reload()
  tab
}

fn paper_says_served(tab: BrowserTab) -> Text {
  tab.click("Close up")
  summary = tab.texts(css(".summary")).join("")
  tab.click("Keep serving")
  copy summary.cut('.').0
}

test "a saved day with an impossible count of slices is replaced by a new one" {
  for count in ["-5", "-1", "1000001", "9007199254740991", "9223372036854775807"] {
    tab = open_with_servings(count)
    expect paper_says_served(tab) == "The café served 0 slices today"
    expect ledger(tab, :jam) == "The town: Bridge Street"
  }
}

test "a saved count of slices carries on, and the café still serves once it has stopped" {
  for (count, later) in [("0", "1 slice"), ("7", "8 slices"), ("1000000", "1,000,000 slices")] {
    tab = open_with_servings(count)
    feed(tab, :goose, :nell)
    tab.reload()
    expect paper_says_served(tab) == "The café served {later} today"
    expect ledger(tab, :goose) == "Nell: the forecast"
  }
}

test "the café stays open when nothing can be saved" {
  tab = open_tab("/")
  tab.set_storage_full(true)
  feed(tab, :jam, :bram)
  expect ledger(tab, :jam) == "Bram: the rumor"
}
