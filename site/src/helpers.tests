// Steps and questions that the page's tests share.
import json
import test_tabs { BrowserTab, css, open_tab }
import ./rules/cafe { Cafe }
import ./rules/lives { Life, Part, Stop }
import ./rules/troubles { Trouble }
import ./rules/week { Weekday }

pub fn visit(tab: BrowserTab, life: Life) { tab.click(css("[data-seat={life.name}]")) }

// Scrapes a trouble from wherever it is. None of these steps minds which map is showing.
pub fn scrape(tab: BrowserTab, trouble: Trouble) {
  if tab.count(css(".map [data-trouble={trouble.name}]")) == 0 {
    place = ledger(tab, trouble)
    host = Life.all.first_where(life => place.starts_with(life.title)) else panic("it's on toast")
    visit(tab, host)
  }

  tab.click("Scrape off {trouble.label}")
}

pub fn scrape_all(tab: BrowserTab, troubles: [Trouble]) {
  for trouble in troubles { scrape(tab, trouble) }
}

// Scrapes a trouble and serves it, which leaves its episode open.
pub fn serve(tab: BrowserTab, trouble: Trouble, life: Life) {
  scrape(tab, trouble)
  tab.click("Serve {life.diner}")
}

// Serves a trouble and closes its episode, which leaves the diner's map showing.
pub fn feed(tab: BrowserTab, trouble: Trouble, life: Life) {
  serve(tab, trouble, life)
  tab.click("Carry on")
}

pub fn feed_all(tab: BrowserTab, meals: [(Trouble, Life)]) {
  for (trouble, life) in meals { feed(tab, trouble, life) }
}

// Opens Monday morning, and feeds each of these troubles to its diner.
pub fn open_after(meals: [(Trouble, Life)]) -> BrowserTab {
  tab = open_tab("/")
  feed_all(tab, meals)
  tab
}

// The jam and the carousel each go by way of a second diner, to pick up the flavor that they need.
pub const perfect_monday: List<(Trouble, Life)> = [
  (:jam, :augustus), (:jam, :nell), (:carousel, :odile), (:carousel, :asha), (:goose, :bram),
  (:pipe, :tomas), (:purse, :augustus), (:meeting, :odile),
]

// These are all but the last slice of a perfect Tuesday, which is the jam for Tomas.
pub const most_of_tuesday: List<(Trouble, Life)> = [
  (:carousel, :bram), (:meeting, :odile), (:purse, :augustus), (:pipe, :tomas), (:goose, :augustus),
]

// These delight everyone on Wednesday, and leave its order unmet.
pub const delightful_wednesday: List<(Trouble, Life)> = [
  (:meeting, :bram), (:pipe, :tomas), (:purse, :augustus), (:goose, :nell), (:jam, :augustus),
  (:jam, :nell), (:carousel, :augustus), (:carousel, :asha),
]

pub fn choose(tab: BrowserTab, weekday: Weekday) {
  tab.click("Week")
  tab.click(weekday.title)
}

pub fn today(tab: BrowserTab) -> Text { tab.texts(css(".today .weekday")).join("") }

pub fn verdict(tab: BrowserTab) -> Text { tab.texts(css(".today .verdict")).join("") }

pub fn open_on(weekday: Weekday) -> BrowserTab {
  tab = open_tab("/")
  choose(tab, weekday)
  tab
}

// The page hears of this as it would of another tab's move.
pub fn store_day(tab: BrowserTab, day: Cafe) { tab.store(:local, "cafe", json.encode(day)) }

// Opens the page with this day saved.
pub fn open_at(day: Cafe) -> BrowserTab {
  tab = open_tab("/")
  store_day(tab, day)
  tab.reload()
  tab
}

pub fn score(tab: BrowserTab) -> Text { tab.texts(css(".score")).join("") }

pub fn life_in_window(tab: BrowserTab) -> Text { tab.attribute(css(".map"), "aria-label") else "" }

pub fn notice(tab: BrowserTab) -> Text { tab.texts(css(".notice")).join("") }

pub fn gauges(tab: BrowserTab) -> List<Text> { tab.texts(css(".gauge b")) }

pub fn bed_width(tab: BrowserTab, part: Part) -> F64 {
  width = tab.attribute(css("[data-part={part.name}] .bed"), "stroke-width")
  width?.to_float() else panic("a bed has a width")
}

pub fn ledger(tab: BrowserTab, trouble: Trouble) -> Text {
  tab.texts(css(".ledger small"))[Int(trouble)]
}

pub fn paper_says_served(tab: BrowserTab) -> Text {
  tab.click("Close up")
  summary = tab.texts(css(".summary")).join("")
  tab.click("Keep serving")
  copy summary.cut('.').0
}

pub fn bests(tab: BrowserTab) -> List<Text> {
  tab.click("Week")
  found = tab.texts(css(".day-card:has(.best) :is(.weekday, .best)"))
  tab.click("Close")
  found
}

// The ends in an episode's last picture, in order, each with its mark and that mark's color.
pub fn marks(tab: BrowserTab) -> List<Text> {
  var found = List<Text>()
  for place in 1..=tab.count(css(".changed-end")) {
    end = ":nth-child({place} of :has(> .changed-end)) > .changed-end"
    stop = Stop.from_name(tab.attribute(css(end), "data-end") else "") else panic("no such end")
    trend = tab.attribute(css(end), "data-trend") else panic("it has no mark")
    color =
      tab.attribute(css("{end} .trend"), "class")?.strip_prefix("trend ") else panic("no color")
    found.push("{stop.label}: {trend}, {color}")
  }

  found
}

// What those should be, going by the figures below the strip, such as "Sam: 200% → 133%".
pub fn marks_for_figures(tab: BrowserTab) -> List<Text> {
  better = tab.texts(css(".changes .better"))
  tab.texts(css(".changes :is(.better, .worse)")).map(figure => {
    (label, some(amounts)) = figure.cut(':') else panic("it has no amounts")
    [before, after] = amounts.replace("%", "").words().list().filter_map(it => it.to_int())
      else panic("it has two amounts")
    trend = if after == 0 { "nothing" } else if after > before { "more" } else { "less" }
    "{label}: {trend}, {if better.has(figure) { "better" } else { "worse" }}"
  })
}
