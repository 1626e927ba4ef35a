// The signs on a map, which say what a part is and what it has room for.
import json
import test_tabs { BrowserTab, css, open_tab, wait }
import ./helpers { feed, ledger, notice, scrape_all, store_day, visit }
import ./phones { expect_notice_in_sight, open_phone }
import ./rules/cafe
import ./rules/lives { Life, Part }

with test_tabs

fn sign(part: Part, index: Int = 0) -> Text {
  css("[data-part={part.name}] .socket:nth-child({index + 1})")
}

test "a tooltip gives the size and flavor of a part" {
  tab = open_tab("/")
  visit(tab, :nell)
  tab.hover(css("[data-part=interest] .socket"))
  wait(1s)
  expect tab.texts(css("[role=tooltip]")) == ["Room for a blockage, on a medium flow of money"]
}

test "the keyboard can find a part's size too, even when its stream is swollen" {
  tab = open_tab("/")
  feed(tab, :jam, :odile)
  tab.press_in("Scrape off the traffic jam", "tab")
  wait(1s)
  expect tab.texts(css("[role=tooltip]")) == ["Room for a leak, on a small flow of money"]
}

test "Enter on either sign reads its part, and leaves the slice and Undo as they were" {
  tab = open_tab("/")
  tab.click("Scrape off the stubborn goose")
  visit(tab, :tomas)
  target = sign(:small_talk, each(0, 1))
  tab.focus("Close up")
  while not tab.is_focused(target) { tab.press("tab") }
  tab.press("enter")
  expect notice(tab)
    == "The small talk: a small flow of news, with room for a blockage or an endless circle."

  tab.click("Serve Tomas")
  tab.click("Carry on")
  expect ledger(tab, :goose) == "Tomas: the small talk"
  tab.click("Undo")
  expect ledger(tab, :goose) == "on toast"
  tab.click("Undo")
  expect ledger(tab, :goose) == "The town: the post round"
}

fn expect_true_reading(words: Str, part: Part) {
  (name, some(facts)) = words.cut_text(": ") else panic("a reading begins with a name")
  expect name.lower_ascii() == part.label.lower_ascii() and name[0] is 'A'..='Z'
  expect facts.starts_with("a {part.size.name} flow of {part.flavor.name}, with room for ")
  expect lives.Shape.all.filter(shape => facts.contains(shape.with_article)) == part.shapes
}

fn play_so_far(tab: BrowserTab) -> List<Text?> {
  [tab.stored(:local, "cafe"), tab.attribute(css(".slice[aria-pressed=true]"), "id")]
}

test "however it's pressed, every sign gives its own part, and plays no move" {
  set_time_limit(4m)
  how = each("click", "enter", "space")
  tab = open_tab("/")
  feed(tab, :jam, :odile)  // This swells the card verses.
  scrape_all(tab, [:goose, :purse])
  before = play_so_far(tab)
  for life in Life.all {
    visit(tab, life)
    for part in life.parts() {
      for index in 0..tab.count(css("[data-part={part.name}] .socket")) {
        tab.click("Hint")  // A part's second sign mustn't pass on its first's answer.
        if how == "click" {
          tab.click(sign(part, index))
        } else {
          tab.press_in(sign(part, index), how)
        }

        expect_true_reading(notice(tab), part)
        expect play_so_far(tab) == before
      }
    }
  }

  tab.click("Undo")
  expect ledger(tab, :purse) == "The town: the taxes"
}

test "on a phone held either way, a tap on a sign gives the true size of a swollen part" {
  (width, height) = each((390, 800), (844, 390))
  tab = open_phone(width, height)
  feed(tab, :jam, :odile)
  tab.tap(sign(:verses))
  expect_notice_in_sight(tab, "The card verses: a small flow of money, with room for a leak.")
}

// A finger that's meant for a sign mustn't land on a trouble, so the rest of the life is crowded.
test "on a phone held either way, every sign can be tapped among troubles, and read at once" {
  set_time_limit(4m)
  (width, height) = each((360, 640), (568, 320), (844, 390))
  tab = open_phone(width, height)
  for life in Life.all {
    visit(tab, life)
    days = cafe.all_days(life)
    for part in life.parts() {
      day = days.filter(it => it.trouble_on(part) is none).max_by(it => it.troubles_in(life).size)
        else panic("a life can be clear")
      store_day(tab, day)
      for index in 0..part.shapes.size {
        tab.fire_event("Hint", "click")  // This clears the last sign's answer.
        tab.scroll_by(css(".counter"), 0, 2000)
        tab.tap(sign(part, index))
        expect_notice_in_sight(tab, ": a {part.size.name} flow of {part.flavor.name}")
        expect tab.stored(:local, "cafe") == json.encode(day)
      }
    }
  }
}
