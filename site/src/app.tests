import test_tabs { BrowserTab, css, open_tab, wait }
import ./rules/lives { Life, Part }
import ./rules/troubles { Trouble }
import ./helpers { feed, gauges, notice, scrape_all, visit }

with test_tabs

test "a map names its stops and parts" {
  tab = open_tab("/")
  visit(tab, :nell)
  expect tab.texts(css(".stop-name")) == [
    "The sea", "The coastguard", "The Marigold", "The moneylender", "A sound hull", "Maggie ashore",
  ]
  expect tab.texts(css(".part-name"))
    == ["the haul", "the forecast", "the interest", "the repairs", "the postcards"]
}

test "the day begins with every trouble in the town, holding up its flow" {
  tab = open_tab("/")
  expect tab.count(css(".map [data-trouble]")) == 6
  expect tab.count(css("[data-part=bridge_street] [data-trouble=jam]")) == 1
  expect tab.count(css("[data-part=bridge_street] .queuer")) == 3
  expect tab.count(css("[data-part=bridge_street] .traveler")) == 0
  expect tab.count(css("[data-part=water_main] .upstream .traveler")) == 2
  expect tab.count(css("[data-part=water_main] .downstream .traveler")) == 1
}

test "the counter shows each mood, and the card shows what gets through" {
  tab = open_tab("/")
  expect tab.texts(css(".seat .mood")) == ["Miserable"] + List<Text>.filled(6, "As ever")
  expect gauges(tab) == ["0%", "0%", "0%"]
  visit(tab, :odile)
  expect tab.texts(css(".life-card h2")) == ["Odile Marsh"]
  expect tab.texts(css(".gauge .end-name")) == ["Lying awake", "The novel", "The rent"]
  expect tab.texts(css(".gauge small")) == ["wants less", "wants more", "wants more"]
  expect gauges(tab) == ["100%", "100%", "100%"]
}

test "scraping puts a trouble on toast, and its part flows again" {
  tab = open_tab("/")
  tab.click("Scrape off the traffic jam")
  expect notice(tab)
    == "You scrape the traffic jam off Bridge Street. It tastes of chores. Who’s hungry?"
  expect tab.count(css(".map [data-trouble=jam]")) == 0
  expect tab.count(css(".rack [data-trouble=jam]")) == 1
  expect tab.count(css("[data-part=bridge_street] .downstream .traveler")) == 3

  // The goose still holds up a quarter of what leaves the houses.
  expect gauges(tab) == ["75%", "0%", "0%"]
  tab.click("Scrape off the stubborn goose")
  expect gauges(tab) == ["100%", "0%", "0%"]
}

test "a slice that's served settles in the diner's life, and can be scraped off again" {
  tab = open_tab("/")
  feed(tab, :jam, :odile)
  expect tab.count(css("[data-part=chapter] [data-trouble=jam]")) == 1
  expect gauges(tab) == ["100%", "0%", "400%"]
  expect tab.texts(css(".gauge.worse .end-name")) == ["The novel"]
  expect tab.texts(css(".gauge.better .end-name")) == ["The rent"]
  expect tab.texts(css("[data-seat=odile] .mood")) == ["Torn"]

  tab.click("Scrape off the traffic jam")
  expect gauges(tab) == ["100%", "100%", "100%"]
  expect tab.texts(css("[data-seat=odile] .mood")) == ["As ever"]
}

test "the ledger has each trouble in its one place" {
  tab = open_tab("/")
  tab.click("Scrape off the holey purse")
  feed(tab, :goose, :nell)
  expect tab.texts(css(".ledger small")) == [
    "The town: Bridge Street",
    "Nell: the forecast",
    "The town: the water main",
    "on toast",
    "The town: the roof vote",
    "The town: Lovers’ Walk",
  ]
}

test "the slice that's picked is the one that's served" {
  tab = open_tab("/")
  tab.click("Scrape off the burst pipe")
  tab.click("Scrape off the traffic jam")
  visit(tab, :tomas)
  expect tab.count(css("[data-part=shelving] .inviting")) == 1
  tab.click("Pick up the burst pipe, which tastes of chores")
  expect notice(tab) == "The burst pipe is a medium leak, and tastes of chores. Who’s hungry?"
  expect tab.count(css("[data-part=shelving] .inviting")) == 0
  tab.click("Serve Tomas")
  tab.click("Carry on")
  expect tab.count(css("[data-part=letters] [data-trouble=pipe]")) == 1
  expect tab.count(css(".runoff .water")) == 1
  expect tab.count(css(".slice[aria-pressed=true] [data-trouble=jam]")) == 1
}

test "each mistake is explained, and moves nothing" {
  tab = open_tab("/")
  tab.click("Serve Bram")
  expect notice(tab) == "There’s nothing to serve. Scrape a trouble off a map first."

  scrape_all(tab, [:jam, :pipe, :meeting, :purse])
  expect notice(tab) == "The toast rack is full. Somebody has to eat a slice first."
  expect tab.count(css(".map [data-trouble=purse]")) == 1

  tab.click("Serve Nell")
  expect notice(tab) == "Nell sends it back. No free part of that life can take an endless circle."
  expect tab.count(css(".slice")) == 3
}

test "a trouble can be scraped by keyboard, and the focus follows it to the rack" {
  tab = open_tab("/")
  tab.press_in("Scrape off the stubborn goose", "enter")
  expect tab.is_focused("Pick up the stubborn goose, which tastes of news")
}

test "the advice suits the map that's showing, and the cook gives hints" {
  tab = open_tab("/")
  expect notice(tab).starts_with("Your café can remove any trouble")
  tab.click("Hint")
  expect notice(tab).contains("the town wants no trouble at all")
  visit(tab, :nell)
  expect notice(tab).starts_with("There’s nothing to scrape here.")
  tab.click("Hint")
  expect notice(tab)
    == "The cook says: try a blockage on the interest, from a slice that tastes of money."
}

test "the guide opens and closes" {
  tab = open_tab("/")
  tab.click("How it works")
  expect tab.count(css(".guide ul li")) == 3
  tab.click("Back to the café")
  expect tab.count(css(".guide")) == 0
}

test "the guide explains the week" {
  tab = open_tab("/")
  tab.click("How it works")
  for words in [
    "seven days", "empty chair", "any order is met", "Par is", "your best", "What next?",
  ] {
    expect tab.has_text(css(".guide"), words)
  }
}

test "the guide says what becomes of leftovers" {
  tab = open_tab("/")
  tab.click("How it works")
  expect tab.has_text(css(".guide"), "The pigeon takes any leftovers home")
}

// Tabs from the first control to the plates, and reads each tooltip that comes up.
fn tips_by_keyboard(tab: BrowserTab) -> List<Text> {
  var tips = List<Text>()
  tab.press_in("Scrapbook", "shift+tab")  // A tooltip only comes up if a key brought the focus.
  while not tab.is_focused("Serve the pigeon") {
    wait(1s)
    tips.append(tab.texts(css("[role=tooltip]")))
    tab.press("tab")
  }

  tips
}

test "on every map, the keyboard brings up as many tooltips as there are" {
  set_time_limit(120s)
  tab = open_tab("/")
  feed(tab, :jam, :odile)
  for life in Life.all {
    visit(tab, life)
    tab.hover(css("h1"))
    expect tips_by_keyboard(tab).size == tab.count(css("[data-tip]"))
  }
}

fn stream_width(tab: BrowserTab, part: Part) -> F64 {
  width = tab.attribute(css("[data-part={part.name}] .bed"), "stroke-width")
  width?.to_float() else panic("a stream has a width")
}

test "the guide warns that a blockage can make a small part's stream wider than a large one's" {
  tab = open_tab("/")
  visit(tab, :odile)
  expect stream_width(tab, :verses) < stream_width(tab, :chapter)
  feed(tab, :jam, :odile)
  expect stream_width(tab, :verses) > stream_width(tab, :chapter)
  tab.click("How it works")
  expect tab.has_text(css(".guide"), "A wider stream is a larger part, unless")
  expect tab.has_text(css(".guide"), "press a sign on the map")
}

test "a gauge's bar is half full at the usual amount, and stops at twice that" {
  tab = open_tab("/")
  feed(tab, :jam, :odile)
  bars =
    [1, 2, 3].map(row => tab.attribute(css(".gauge:nth-child({row}) .bar span"), "style") else "")
  expect bars == ["width: 50%;", "width: 0%;", "width: 100%;"]
}

// Visits every life, and lists the troubles that are drawn on its map or on toast.
fn troubles_drawn(tab: BrowserTab) -> List<Trouble> {
  var drawn = List<Trouble>()
  for life in Life.all.filter(it => tab.count(css("[data-seat={it.name}] .diner")) > 0) {
    visit(tab, life)
    drawn.append(Trouble.all.filter(it => tab.count(css(".map [data-trouble={it.name}]")) > 0))
  }

  drawn + Trouble.all.filter(it => tab.count(css(".slice [data-trouble={it.name}]")) > 0)
}

test "after a random session, each trouble is drawn in exactly one place" {
  set_time_limit(120s)
  tab = open_tab("/")
  tab.click("Scrape off the traffic jam")
  tab.click("Scrape off the holey purse")
  tab.run_random_steps(60)
  tab.reload()
  expect troubles_drawn(tab).map(it => Int(it)).sorted() == [0, 1, 2, 3, 4, 5]
}

test "a slice's spread and tag show the flavor that it has now" {
  tab = open_tab("/")
  feed(tab, :jam, :augustus)
  tab.click("Scrape off the traffic jam")
  expect tab.texts(css(".slice .tag > span")) == ["blockage", "money"]
  expect tab.count(css(".slice .money > .spread")) == 1
}
