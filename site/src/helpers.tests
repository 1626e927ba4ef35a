// Steps and questions that the page's tests share.
import test_tabs { BrowserTab, css }
import ./rules/lives { Life }
import ./rules/troubles { Trouble }

pub fn visit(tab: BrowserTab, life: Life) { tab.click(css("[data-seat={life.name}]")) }

// Scrapes a trouble off the map that's showing, and serves it.
pub fn feed(tab: BrowserTab, trouble: Trouble, life: Life) {
  tab.click("Scrape off {trouble.label}")
  tab.click("Serve {life.diner}")
}

pub fn notice(tab: BrowserTab) -> Text { tab.texts(css(".notice")).join("") }

pub fn gauges(tab: BrowserTab) -> List<Text> { tab.texts(css(".gauge b")) }
