// When a best is noted, and what it outlasts.
import test_tabs { BrowserTab, css, open_tab }
import ./helpers { bests, choose, feed, feed_all, most_of_tuesday, open_on, scrape, today }
import ./rules/lives { Life }
import ./rules/troubles { Trouble }

with test_tabs

// The last slice goes to the pigeon this many times, before it goes to Tomas.
fn play_tuesday(tab: BrowserTab, detours: Int) {
  choose(tab, :tuesday)
  feed_all(tab, most_of_tuesday + List.filled(detours, (Trouble.jam, Life.town)))
  feed(tab, :jam, :tomas)
  expect tab.has_text(css(".summary"), "served {6 + detours} slices")
  tab.click("Keep serving")
}

test "a best outlasts Undo, Start over, a reload and a longer perfect day" {
  set_time_limit(120s)
  tab = open_tab("/")
  play_tuesday(tab, 0)
  tab.click("Undo")
  tab.click("Undo")
  tab.click("Start over")
  tab.reload()
  expect today(tab) == "Tuesday" and tab.count(css(".map [data-trouble]")) == 6
  expect bests(tab) == ["Tuesday", "Best 6"]
  play_tuesday(tab, 1)
  expect bests(tab) == ["Tuesday", "Best 6"]
}

test "each day keeps its own best, whichever tab it's set or beaten in" {
  set_time_limit(120s)
  (first, second) = (open_tab("/"), open_tab("/"))
  feed_all(first, helpers.perfect_monday)
  first.click("Keep serving")
  play_tuesday(second, 1)
  expect bests(first) == ["Monday", "Best 8", "Tuesday", "Best 7"]
  play_tuesday(first, 0)
  expect bests(second) == ["Monday", "Best 8", "Tuesday", "Best 6"]
}

test "a best counts before its last episode is read, and outlasts a saved day that's unreadable" {
  set_time_limit(120s)
  tab = open_on(:tuesday)
  feed_all(tab, most_of_tuesday)
  scrape(tab, :jam)
  expect bests(tab) == []
  tab.click("Serve Tomas")
  tab.store(:local, "cafe", "crumbs")
  tab.reload()
  expect today(tab) == "Monday" and bests(tab) == ["Tuesday", "Best 6"]
}

test "there's no best while the order is unmet" {
  set_time_limit(120s)
  tab = open_on(:wednesday)
  feed_all(tab, helpers.delightful_wednesday)
  expect bests(tab) == []
}
