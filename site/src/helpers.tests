// Steps and questions that the page's tests share.
import test_tabs { BrowserTab, css, open_tab }
import ./rules/lives { Life, Part }
import ./rules/troubles { Trouble }
import ./rules/week { Weekday }

pub fn visit(tab: BrowserTab, life: Life) { tab.click(css("[data-seat={life.name}]")) }

// Scrapes a trouble off the map that's showing, serves it and closes the episode.
pub fn feed(tab: BrowserTab, trouble: Trouble, life: Life) {
  tab.click("Scrape off {trouble.label}")
  tab.click("Serve {life.diner}")
  tab.click("Carry on")
}

// Opens a new day, and feeds each of these troubles from the town to its diner.
pub fn open_after(meals: [(Trouble, Life)]) -> BrowserTab {
  tab = open_tab("/")
  for (trouble, life) in meals {
    visit(tab, :town)
    feed(tab, trouble, life)
  }

  tab
}

pub fn choose(tab: BrowserTab, weekday: Weekday) {
  tab.click("Week")
  tab.click(weekday.title)
}

pub fn today(tab: BrowserTab) -> Text { tab.texts(css(".today .weekday")).join("") }

pub fn open_on(weekday: Weekday) -> BrowserTab {
  tab = open_tab("/")
  choose(tab, weekday)
  tab
}

pub fn score(tab: BrowserTab) -> Text { tab.texts(css(".score")).join("") }

pub fn life_in_window(tab: BrowserTab) -> Text { tab.attribute(css(".map"), "aria-label") else "" }

pub fn sign(part: Part, index: Int = 0) -> Text {
  css("[data-part={part.name}] .socket:nth-child({index + 1})")
}

pub fn notice(tab: BrowserTab) -> Text { tab.texts(css(".notice")).join("") }

pub fn gauges(tab: BrowserTab) -> List<Text> { tab.texts(css(".gauge b")) }

pub fn ledger(tab: BrowserTab, trouble: Trouble) -> Text {
  tab.texts(css(".ledger small"))[Int(trouble)]
}

// The jam and the carousel each go by way of a second diner, to pick up the flavor that they need.
pub fn play_perfect_day(tab: BrowserTab) {
  routes: List<(Trouble, List<Life>)> = [
    (:jam, [:augustus, :nell]),
    (:carousel, [:odile, :asha]),
    (:goose, [:bram]),
    (:pipe, [:tomas]),
    (:purse, [:augustus]),
    (:meeting, [:odile]),
  ]

  for (trouble, diners) in routes {
    visit(tab, :town)
    for life in diners { feed(tab, trouble, life) }
  }
}
