import random
import test_tabs { BrowserTab, css, open_tab }
import ./helpers { feed, gauges, ledger, notice, paper_says_served }
import ./rules/mood

with test_tabs

test "undo takes back one move at a time, and skips those that were refused" {
  tab = open_tab("/")
  expect tab.is_disabled("Undo")
  tab.click("Scrape off the endless meeting")
  tab.click("Serve Nell")
  tab.click("Serve Odile")
  tab.click("Carry on")
  expect ledger(tab, :meeting) == "Odile: the reviews"
  tab.click("Undo")
  expect ledger(tab, :meeting) == "on toast"
  tab.click("Undo")
  expect ledger(tab, :meeting) == "The town: the roof vote"
  expect tab.is_disabled("Undo")
}

test "starting over puts every trouble back in town, and can be undone" {
  tab = open_tab("/")
  feed(tab, :jam, :bram)
  tab.click("Start over")
  expect tab.count(css(".map [data-trouble]")) == 6
  tab.click("Start over")
  tab.click("Undo")
  expect ledger(tab, :jam) == "Bram: the rumor"
}

test "two tabs share one set of troubles, and neither undoes the other's move" {
  (first, second) = (open_tab("/"), open_tab("/"))
  first.click("Scrape off the traffic jam")
  second.click("Serve Bram")
  expect ledger(first, :jam) == "Bram: the rumor"
  expect first.is_disabled("Undo")
  first.click("Serve Odile")
  expect notice(first).starts_with("There’s nothing to serve.")
}

type Move =
  | scrape(Trouble)
  | feed(Trouble, Life)
  | close_up
  | undo
  | start_over
  | choose(Weekday)
  | reload
  | switch_tabs

// A player with two tabs, and the day that the rules say they should see. `earlier` is what Undo
// should bring back in the tab that last made a move.
data Session {
  tabs: List<BrowserTab>,
  current: Int = 0,
  mover: Int = 0,
  today: Cafe = Cafe(),
  earlier: List<Cafe> = [],
}

fn Session.record(edit self, later: Cafe) {
  if later == @today { return }
  if @mover != @current { @earlier.clear() }
  @mover = @current
  @earlier.push(replace(edit @today, later))
}

fn Session.scrape(edit self, trouble: Trouble) {
  if @today.place_of(trouble) is :toast(_) { return }
  helpers.scrape(@tabs[@current], trouble)
  var later = copy @today
  _ = later.scrape(trouble) catch Refusal(_) { return }
  @record(later)
}

fn Session.feed(edit self, trouble: Trouble, life: Life) {
  @scrape(trouble)
  slice = @today.slice_of(trouble) else return
  tab = @tabs[@current]
  tab.click("Pick up {trouble.label}, which tastes of {slice.flavor.name}")
  tab.click("Serve {life.diner}")
  var later = copy @today
  part = later.serve(trouble, life) catch Refusal(_) { return }
  expect tab.texts(css("figcaption b")) == [part.label]
  expect helpers.marks(tab) == helpers.marks_for_figures(tab)
  tab.click("Carry on")
  expect gauges(tab)
    == life.ends().map(end => "{mood.percent_of_usual(end, later.flow(life).at(end))}%")
  @record(later)
}

fn Session.make(edit self, move: Move) {
  match move {
    :scrape(trouble) => @scrape(trouble)
    :feed(trouble, life) => @feed(trouble, life)
    :close_up => {
      @tabs[@current].click("Close up")
      expect @tabs[@current].count(css(".leftovers"))
        == (if @today.has_leftovers() { 1 } else { 0 })
      @tabs[@current].click("Keep serving")
      @record(closing.cleared(@today))
    }
    :undo => if @mover == @current and @earlier.pop() is some(day) {
      @tabs[@current].click("Undo")
      @today = day
    }
    :start_over => {
      @tabs[@current].click("Start over")
      @record(Cafe(weekday: @today.weekday))
    }
    :choose(weekday) => {
      helpers.choose(@tabs[@current], weekday)
      @record(Cafe(weekday: weekday))
    }
    :reload => {
      @tabs[@current].reload()
      if @mover == @current { @earlier.clear() }
    }
    :switch_tabs => @current = 1 - @current
  }
}

fn expect_page_follows_rules(moves: [Move]) {
  var session = Session { tabs: [open_tab("/"), open_tab("/")] }
  for move in moves {
    session.make(move)
    today = session.today
    for index, tab in session.tabs {
      expect tab.texts(css(".ledger small"))
        == Trouble.all.map(it => places.whereabouts(today.place_of(it)))
      expect helpers.today(tab) == today.weekday.title
      expect tab.texts(css(".seat:has(.diner) .mood"))
        == today.weekday.diners().map(life => Text(today.mood(life).label))
      expect today.weekday.diners().any(it => helpers.life_in_window(tab) == "Map: {it.title}")
      expect tab.is_disabled("Undo") == (index != session.mover or session.earlier.is_empty())
    }
  }

  served = session.today.servings + session.today.slices().size
  expect paper_says_served(session.tabs[0])
    == "The café served {served.with_noun("slice", "slices")} today"
}

// A few long sessions reach more crowded days than hundreds of short ones, in far less time.
test "throughout a random session in two tabs, both show the day that the rules give" {
  set_time_limit(4m)
  var dice = random.new(each(1, 2, 3))
  var moves = List<Move>()
  for _ in 0..40 {
    (trouble, life) = (Trouble.all[dice.below(6)], Life.all[dice.below(7)])
    moves.push(match dice.below(24) {
      0 => :start_over
      1 => :reload
      2..=3 => :scrape(trouble)
      4..=6 => :switch_tabs
      7..=9 => :undo
      10..=11 => :choose(Weekday.all[dice.below(7)])
      12..=13 => :close_up
      else => :feed(trouble, life)
    })
  }

  expect_page_follows_rules(moves)
}

test "undo takes a slice off the count, and ends at a reload or another tab's move" {
  set_time_limit(120s)
  expect_page_follows_rules([
    :feed(:jam, :bram), :feed(:pipe, :tomas), :undo, :undo, :reload, :feed(:goose, :odile),
    :switch_tabs, :feed(:jam, :nell), :start_over, :undo,
  ])
}

test "closing up is one move to undo, and ends the other tab's undo only if it moves something" {
  set_time_limit(120s)
  expect_page_follows_rules([
    :scrape(:jam), :scrape(:pipe), :close_up, :close_up, :undo, :switch_tabs, :close_up, :undo,
    :feed(:jam, :bram), :close_up, :switch_tabs, :close_up, :switch_tabs, :undo,
  ])
}
