// Playing the café as a whole.
import test_tabs { BrowserTab, css, open_tab, wait }
import ./rules/lives { Life }
import ./rules/troubles { Trouble }
import ./helpers { feed, gauges, notice, scrape_all, visit }

with test_tabs

test "the example in README.md goes just as shown" {
  tab = open_tab("/")
  tab.click("Scrape off the traffic jam")
  expect notice(tab)
    == "You scrape the traffic jam off Bridge Street. It tastes of chores. Who’s hungry?"

  tab.click("Serve Odile")
  expect tab.texts(css(".comic figcaption b")) == ["chapter twelve"]
  expect tab.texts(css(".changes li")) == ["The novel: 100% → 0%", "The rent: 100% → 400%"]
  tab.click("Carry on")
  expect tab.texts(css("[data-seat=odile] .mood")) == ["Torn"]

  tab.click("Scrape off the traffic jam")
  expect tab.texts(css("[data-seat=odile] .mood")) == ["As ever"]

  tab.click("Serve Bram")
  expect tab.texts(css(".comic figcaption b")) == ["the rumor"]
  tab.click("Carry on")
  expect tab.texts(css("[data-seat=bram] .mood")) == ["Delighted"]

  tab.click("Close up")
  expect tab.texts(css(".gazette h2")) == ["Toast Does Some Good, Experts Concede"]
}

test "scraping puts a trouble on toast, and its part flows again" {
  tab = open_tab("/")
  tab.click("Scrape off the traffic jam")
  expect notice(tab)
    == "You scrape the traffic jam off Bridge Street. It tastes of chores. Who’s hungry?"
  expect tab.count(css(".map [data-trouble=jam]")) == 0
  expect tab.count(css(".rack [data-trouble=jam]")) == 1
  expect tab.count(css("[data-part=bridge_street] .downstream .traveler")) == 3

  // The goose still holds up a quarter of what leaves the houses.
  expect gauges(tab) == ["75%", "0%", "0%"]
  tab.click("Scrape off the stubborn goose")
  expect gauges(tab) == ["100%", "0%", "0%"]
}

test "a slice that's served settles in the diner's life, and can be scraped off again" {
  tab = open_tab("/")
  feed(tab, :jam, :odile)
  expect tab.count(css("[data-part=chapter] [data-trouble=jam]")) == 1
  expect gauges(tab) == ["100%", "0%", "400%"]
  expect tab.texts(css(".gauge.worse .end-name")) == ["The novel"]
  expect tab.texts(css(".gauge.better .end-name")) == ["The rent"]
  expect tab.texts(css("[data-seat=odile] .mood")) == ["Torn"]

  tab.click("Scrape off the traffic jam")
  expect gauges(tab) == ["100%", "100%", "100%"]
  expect tab.texts(css("[data-seat=odile] .mood")) == ["As ever"]
}

test "each mistake is explained, and moves nothing" {
  tab = open_tab("/")
  tab.click("Serve Bram")
  expect notice(tab) == "There’s nothing to serve. Scrape a trouble off a map first."

  scrape_all(tab, [:jam, :pipe, :meeting, :purse])
  expect notice(tab) == "The toast rack is full. Somebody has to eat a slice first."
  expect tab.count(css(".map [data-trouble=purse]")) == 1

  tab.click("Serve Nell")
  expect notice(tab) == "Nell sends it back. No free part of that life can take an endless circle."
  expect tab.count(css(".slice")) == 3
}

test "a trouble can be scraped by keyboard, and the focus follows it to the rack" {
  tab = open_tab("/")
  tab.press_in("Scrape off the stubborn goose", "enter")
  expect tab.is_focused("Pick up the stubborn goose, which tastes of news")
}

test "the advice suits the map that's showing, and the cook gives hints" {
  tab = open_tab("/")
  expect notice(tab).starts_with("Your café can remove any trouble")
  tab.click("Hint")
  expect notice(tab).contains("the town wants no trouble at all")
  visit(tab, :nell)
  expect notice(tab).starts_with("There’s nothing to scrape here.")
  tab.click("Hint")
  expect notice(tab)
    == "The cook says: try a blockage on the interest, from a slice that tastes of money."
}

// Tabs from the first control to the plates, and reads each tooltip that comes up.
fn tips_by_keyboard(tab: BrowserTab) -> List<Text> {
  var tips = List<Text>()
  tab.press_in("Scrapbook", "shift+tab")  // A tooltip only comes up if a key brought the focus.
  while not tab.is_focused("Serve the pigeon") {
    wait(1s)
    tips.append(tab.texts(css("[role=tooltip]")))
    tab.press("tab")
  }

  tips
}

test "on every map, the keyboard brings up as many tooltips as there are" {
  set_time_limit(120s)
  tab = open_tab("/")
  feed(tab, :jam, :odile)
  for life in Life.all {
    visit(tab, life)
    tab.hover(css("h1"))
    expect tips_by_keyboard(tab).size == tab.count(css("[data-tip]"))
  }
}

// Visits every life, and lists the troubles that are drawn on its map or on toast.
fn troubles_drawn(tab: BrowserTab) -> List<Trouble> {
  var drawn = List<Trouble>()
  for life in Life.all.filter(it => tab.count(css("[data-seat={it.name}] .diner")) > 0) {
    visit(tab, life)
    drawn.append(Trouble.all.filter(it => tab.count(css(".map [data-trouble={it.name}]")) > 0))
  }

  drawn + Trouble.all.filter(it => tab.count(css(".slice [data-trouble={it.name}]")) > 0)
}

test "after a random session, each trouble is drawn in exactly one place" {
  set_time_limit(120s)
  tab = open_tab("/")
  tab.click("Scrape off the traffic jam")
  tab.click("Scrape off the holey purse")
  tab.run_random_steps(60)
  tab.reload()
  expect troubles_drawn(tab).map(it => Int(it)).sorted() == [0, 1, 2, 3, 4, 5]
}
