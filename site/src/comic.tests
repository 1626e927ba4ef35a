import test_tabs { BrowserTab, css, open_tab, wait }
import ./helpers { feed, open_after, serve, store_day }
import ./phones { open_phone }
import ./rules/cafe { Cafe, Refusal }
import ./rules/lives { Flavor, Life }
import ./rules/troubles { Trouble }

with test_tabs

test "an episode follows a meal, and says what changed and why" {
  tab = open_tab("/")
  serve(tab, :jam, :odile)
  expect tab.texts(css(".comic h2")) == ["Writer’s Block"]
  expect tab.texts(css("figcaption"))[0]
    == "Odile has the traffic jam on toast. It tastes of chores."
  expect tab.texts(css("figcaption b")) == ["chapter twelve"]
  expect tab.texts(css(".stop-label")) == ["The desk", "The novel"]
  expect tab.texts(css(".changes .worse")) == ["The novel: 100% → 0%"]
  expect tab.texts(css(".changes .better")) == ["The rent: 100% → 400%"]
  expect tab.texts(css(".footnote"))
    == ["Why there? It had room for a blockage, and tasted of chores like the slice."]

  tab.press("escape")
  expect tab.count(css(".comic")) == 0
}

test "an episode's figures start from the troubles that were there already" {
  tab = open_after([(:goose, :odile)])
  serve(tab, :purse, :odile)
  expect tab.texts(css(".changes li")) == ["The rent: 150% → 75%"]
}

test "an ending doesn't say that nothing gets through, beside figures that show plenty" {
  tab = open_after([(:purse, :augustus)])
  serve(tab, :goose, :augustus)
  expect tab.texts(css(".comic h2")) == ["Many Happy Returns"]
  expect tab.texts(css(".changes li")) == ["The cold vault: 50% → 67%", "His niece: 250% → 200%"]
  expect not tab.has_text(css("figcaption"), "His niece hears nothing.")

  // The scrapbook tells it without the leak, and there it's true.
  tab.click("Carry on")
  tab.click("Scrapbook")
  tab.click("Many Happy Returns")
  expect tab.has_text(css("figcaption"), "His niece hears nothing.")
}

test "a trouble that lands where nothing flows changes nothing" {
  tab = open_after([(:goose, :bram), (:pipe, :bram)])
  serve(tab, :purse, :bram)
  expect tab.texts(css(".comic h2")) == ["Nothing Doing"]
  expect tab.texts(css(".changes li")) == ["Nothing changes"]
  expect tab.texts(css(".footnote")) == ["Why there? No other part had room for a leak."]
}

test "a double click on a plate serves one slice, and leaves its episode open" {
  tab = open_tab("/")
  tab.click("Scrape off the traffic jam")
  tab.click("Scrape off the stubborn goose")
  tab.double_click("Serve Bram")
  expect tab.count(css(".comic")) == 1
  tab.click("Carry on")
  expect tab.count(css(".slice")) == 1
}

fn landing_and_reason(tab: BrowserTab) -> List<Text> {
  tab.texts(css("figcaption b")) + tab.texts(css(".footnote"))
}

test "a tie between parts of the slice's flavor is owned up to" {
  tab = open_tab("/")
  serve(tab, :pipe, :nell)
  expect landing_and_reason(tab) == [
    "the haul",
    "Why there? Of the parts that had room for a leak and tasted of chores, none was nearer in size. "
      + "It was a tie with the repairs.",
  ]
}

test "a tie between parts of other flavors is too, but not a match that flavor decides" {
  // The repairs and the postcards are both small, and neither tastes of money.
  tab = open_tab("/")
  serve(tab, :purse, :nell)
  expect landing_and_reason(tab) == [
    "the repairs",
    "Why there? No part with room for a leak tasted of money, and none was nearer in size than this. "
      + "It was a tie with the postcards.",
  ]

  // Scraped off the repairs, the purse tastes of chores, which the postcards don't.
  tab.click("Carry on")
  serve(tab, :purse, :nell)
  expect landing_and_reason(tab) == [
    "the repairs",
    "Why there? Of the parts that had room for a leak and tasted of chores, it was the nearest in size.",
  ]
}

fn ending(tab: BrowserTab) -> Text { tab.texts(css("figcaption"))[2] }

fn figures(tab: BrowserTab) -> List<Text> { tab.texts(css(".changes li")) }

test "a crowded ending compares with just before the slice, and not with the usual" {
  tab = open_after([(:purse, :augustus)])
  serve(tab, :goose, :augustus)
  expect figures(tab) == ["The cold vault: 50% → 67%", "His niece: 250% → 200%"]
  expect ending(tab)
    == "The vault gets more than it did, and is a degree colder. "
      + "His niece gets less than she did, and sends a shorter thank-you."
}

test "a crowded ending goes in the order of the gauges, and tells nothing as nothing" {
  tab = open_after([(:pipe, :asha)])
  serve(tab, :goose, :asha)
  expect figures(tab)
    == ["Frayed nerves: 133% → 150%", "Her patients: 50% → 75%", "Luis: 100% → 0%"]
  expect ending(tab)
    == "Asha’s nerves are worse, with more to fray them than before. "
      + "Her patients get more care than they did, and a lollipop. "
      + "Luis gets nothing at all, and asks the mop to dance."
}

test "a crowded ending says so if the slice makes no difference" {
  tab = open_tab("/")
  serve(tab, :pipe, :town)
  expect figures(tab) == ["Nothing changes"]
  expect ending(tab) == "With the other troubles there, this one makes no difference."
}

test "a crowded ending leaves out the ends that had nothing already" {
  tab = open_tab("/")
  serve(tab, :jam, :town)
  expect figures(tab) == ["Market: 75% → 0%"]
  expect ending(tab) == "Nothing reaches the market now, not even a crumb."
}

test "three slices for Bram have a written ending, a crowded one, and nothing doing" {
  tab = open_tab("/")
  serve(tab, :goose, :bram)
  expect ending(tab).starts_with("The rumor is halted at last.")
  tab.click("Carry on")

  serve(tab, :pipe, :bram)
  expect figures(tab) == ["The till: 200% → 167%", "Bedtime stories: 200% → 167%"]
  expect ending(tab)
    == "The till takes less than it did, and rings a little flat. "
      + "Bedtime stories get less time than they did, so the bear hurries."
  tab.click("Carry on")

  serve(tab, :purse, :bram)
  expect tab.texts(css(".comic h2")) == ["Nothing Doing"]
  expect ending(tab) == "It makes itself comfortable, and waits for the flow to come back."
}

fn speech(tab: BrowserTab, picture: Int) -> List<Text> {
  tab.texts(css("figure:nth-child({picture}) q"))
}

test "in a crowded ending a customer says how they take it, and the pigeon coos" {
  tab = open_after([(:purse, :augustus)])
  serve(tab, :goose, :augustus)
  expect speech(tab, 3) == ["Oh, not that as well."]

  tab.click("Carry on")
  tab.click("Start over")
  feed(tab, :pipe, :asha)
  serve(tab, :goose, :asha)
  expect speech(tab, 3) == ["You win some, I suppose."]

  tab.click("Carry on")
  tab.click("Start over")
  serve(tab, :jam, :town)
  expect speech(tab, 1) == ["Coo. (Crunchy. Is that a bus?)"]
  expect speech(tab, 3) == ["Coo. (One thing after another.)"]
}

// The longest ending that a life can have, and a day with the slice for it on toast.
fn longest_ending(life: Life) -> (Text, Cafe) {
  var longest = (Text(""), Cafe())
  for day in cafe.all_days(life) {
    for trouble in Trouble.all.filter(it => not day.troubles_in(life).has(it)) {
      for flavor in Flavor.all {
        ready = cafe.with_slice(day, Slice { trouble, flavor })
        var later = copy ready
        part = later.serve(trouble, life) catch Refusal(_) { continue }
        ending = Episode { trouble, part, others: day.snags(life) }.telling().aftermath
        if ending.size > longest.0.size { longest = (ending, ready) }
      }
    }
  }

  longest
}

test "each life's longest ending fits its panel, on a phone held either way" {
  set_time_limit(4m)
  tab = open_phone(390, 800)
  words = css("figure:last-child figcaption")
  for life in Life.all {
    (ending, day) = longest_ending(life)
    store_day(tab, day)
    tab.tap("Serve {life.diner}")
    wait(3s)
    expect tab.texts(words) == [ending]
    for (width, height) in [(320, 568), (390, 800), (844, 390)] {
      tab.resize(width, height)
      (caption, panel) = (tab.bounding_box(words), tab.bounding_box(css("figure:last-child")))
      expect caption.y + caption.height <= panel.y + panel.height
      expect caption.height <= tab.bounding_box(css(".comic")).height
      expect not tab.overflows_horizontally(css(".comic, figcaption"))
    }

    tab.tap("Carry on")
  }
}
