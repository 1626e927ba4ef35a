// What the page makes of what's saved. An old or a broken save is written out as text, since the
// page can't make one.
import test_tabs { BrowserTab, css, open_tab }
import ./helpers { bests, feed, ledger, open_at, paper_says_served, score, today }
import ./rules/cafe

with test_tabs

test "the day outlasts a reload, with a slice's flavor" {
  tab = open_tab("/")
  feed(tab, :jam, :augustus)
  tab.click("Scrape off the traffic jam")
  tab.reload()
  expect tab.is_visible("Pick up the traffic jam, which tastes of money")
}

test "the café stays open when nothing can be saved" {
  tab = open_tab("/")
  tab.set_storage_full(true)
  feed(tab, :jam, :bram)
  expect ledger(tab, :jam) == "Bram: the rumor"
}

fn open_with_servings(count: Int) -> BrowserTab {
  open_at(cafe.monday_with([(:jam, :lodged(:rumor))], servings: count))
}

test "a saved count of slices carries on, and the café still serves once it has stopped" {
  set_time_limit(120s)
  for (count, later) in [(0, "1 slice"), (7, "8 slices"), (1_000_000, "1,000,000 slices")] {
    tab = open_with_servings(count)
    feed(tab, :goose, :nell)
    tab.reload()
    expect paper_says_served(tab) == "The café served {later} today"
    expect ledger(tab, :goose) == "Nell: the forecast"
  }
}

test "the pigeon still takes leftovers home once the count has stopped" {
  tab = open_with_servings(999_999)
  tab.click("Scrape off the stubborn goose")
  tab.click("Scrape off the burst pipe")
  expect paper_says_served(tab) == "The café served 1,000,000 slices today"
  expect tab.count(css(".slice")) == 0
}

fn open_text(day: Str) -> BrowserTab {
  tab = open_tab("/")
  tab.store(:local, "cafe", day)
  tab.reload()
  tab
}

test "a day, a best and a scrapbook open as they're written today" {
  tab = open_text(`
    {"places":[{"lodged":"rumor"},{"toast":"news"},{"lodged":"water_main"},{"lodged":"taxes"},
    {"lodged":"roof_vote"},{"lodged":"lovers_walk"}],"servings":1,"weekday":"tuesday"}
    `)
  tab.store(:local, "bests", `{"slices":[["tuesday",7]]}`)
  tab.store(:local, "scrapbook", `{"all":[{"trouble":"jam","flavor":"chores","part":"rumor"}]}`)
  tab.reload()
  expect today(tab) == "Tuesday" and ledger(tab, :jam) == "Bram: the rumor"
  expect tab.is_visible("Pick up the stubborn goose, which tastes of news")
  expect bests(tab) == ["Tuesday", "Best 7"]
  tab.click("Scrapbook")
  expect tab.texts(css("button.entry")) == ["You’ll Never Guess"]
}

test "a save from before there was a week opens as Monday, with its count and scrapbook" {
  tab = open_text(`
    {"places":[{"lodged":"rumor"},{"lodged":"post_round"},{"lodged":"water_main"},
    {"lodged":"taxes"},{"lodged":"roof_vote"},{"lodged":"lovers_walk"}],"servings":1}
    `)
  tab.store(:local, "scrapbook", `{"all":[{"trouble":"jam","flavor":"chores","part":"rumor"}]}`)
  tab.reload()
  expect today(tab) == "Monday" and ledger(tab, :jam) == "Bram: the rumor"
  tab.click("Close up")
  expect tab.has_text(css(".summary"), "served 1 slice today")
  tab.click("Keep serving")
  tab.click("Scrapbook")
  expect tab.texts(css("button.entry")) == ["You’ll Never Guess"]
}

test "a perfect day that was saved before there were bests is Monday's best" {
  tab = open_text(`
    {"places":[{"lodged":"interest"},{"lodged":"rumor"},{"lodged":"letters"},
    {"lodged":"hoard"},{"lodged":"reviews"},{"lodged":"favors"}],"servings":12}
    `)
  tab.click("Start over")
  expect bests(tab) == ["Monday", "Best 12"]
}

test "a saved day that breaks a rule is replaced by a new one" {
  sound = `
    {"places":[{"lodged":"rumor"},{"lodged":"haul"},{"lodged":"water_main"},
    {"lodged":"taxes"},{"lodged":"roof_vote"},{"lodged":"lovers_walk"}]}
    `
  expect ledger(open_text(sound), :jam) == "Bram: the rumor"

  two_on_one_part = sound.replace("haul", "rumor")
  wrong_shape = sound.replace("rumor", "hoard")
  five_troubles = sound.replace(`{"lodged":"haul"},`, "")
  for broken in [two_on_one_part, wrong_shape, five_troubles] {
    expect ledger(open_text(broken), :jam) == "The town: Bridge Street"
  }
}

test "a saved day can have three slices in the rack, but not four" {
  three = `
    {"places":[{"toast":"news"},{"toast":"news"},{"toast":"news"},
    {"lodged":"taxes"},{"lodged":"roof_vote"},{"lodged":"lovers_walk"}]}
    `
  expect open_text(three).count(css(".slice")) == 3

  four = three.replace(`{"lodged":"taxes"}`, `{"toast":"money"}`)
  expect open_text(four).count(css(".slice")) == 0
}

test "a saved day with a trouble in an absent life gives a fresh Monday" {
  tuesday = `
    {"places":[{"lodged":"rumor"},{"lodged":"post_round"},{"lodged":"water_main"},
    {"lodged":"taxes"},{"lodged":"roof_vote"},{"lodged":"lovers_walk"}],"weekday":"tuesday"}
    `
  with_bram = open_text(tuesday)
  expect ledger(with_bram, :jam) == "Bram: the rumor" and score(with_bram) == "1 of 5 delighted"

  without_bram = open_text(tuesday.replace("tuesday", "sunday"))
  expect ledger(without_bram, :jam) == "The town: Bridge Street"
  expect score(without_bram) == "0 of 7 delighted"
}

test "a saved day with an impossible count of slices is replaced by a new one" {
  set_time_limit(120s)
  sound = `
    {"places":[{"lodged":"rumor"},{"lodged":"post_round"},{"lodged":"water_main"},
    {"lodged":"taxes"},{"lodged":"roof_vote"},{"lodged":"lovers_walk"}],"servings":7}
    `
  expect paper_says_served(open_text(sound)) == "The café served 7 slices today"

  for count in ["-5", "-1", "1000001", "9007199254740991", "9223372036854775807"] {
    tab = open_text(sound.replace("7", count))
    expect paper_says_served(tab) == "The café served 0 slices today"
    expect ledger(tab, :jam) == "The town: Bridge Street"
  }
}

test "a saved clipping that couldn't have happened isn't counted, and nor is a second copy" {
  tab = open_tab("/")
  real = `{"trouble":"jam","flavor":"news","part":"rumor"}`
  impossible = `{"trouble":"pipe","flavor":"news","part":"rumor"}`
  tab.store(:local, "scrapbook", `{"all":[` + [impossible, real, real].join(",") + "]}")
  tab.reload()
  tab.click("Scrapbook")
  expect tab.is_visible("1 of 44 episodes found")
  expect tab.texts(css("button.entry")) == ["You’ll Never Guess"]
}
