// Steps and questions that the page's tests share.
import test_tabs { BrowserTab, css }
import ./rules/lives { Life }
import ./rules/troubles { Trouble }

pub fn visit(tab: BrowserTab, life: Life) { tab.click(css("[data-seat={life.name}]")) }

// Scrapes a trouble off the map that's showing, serves it and closes the episode.
pub fn feed(tab: BrowserTab, trouble: Trouble, life: Life) {
  tab.click("Scrape off {trouble.label}")
  tab.click("Serve {life.diner}")
  tab.click("Carry on")
}

pub fn notice(tab: BrowserTab) -> Text { tab.texts(css(".notice")).join("") }

pub fn gauges(tab: BrowserTab) -> List<Text> { tab.texts(css(".gauge b")) }

pub fn ledger(tab: BrowserTab, trouble: Trouble) -> Text {
  tab.texts(css(".ledger small"))[Int(trouble)]
}
