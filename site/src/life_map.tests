import test_tabs { BrowserTab, css, open_tab }
import ./helpers { feed, ledger, notice, scrape_all, sign, visit }

with test_tabs

test "Enter on either sign reads its part, and leaves the slice and Undo as they were" {
  tab = open_tab("/")
  tab.click("Scrape off the stubborn goose")
  visit(tab, :tomas)
  target = sign(:small_talk, each(0, 1))
  tab.focus("Close up")
  while not tab.is_focused(target) { tab.press("tab") }
  tab.press("enter")
  expect notice(tab)
    == "The small talk: a small flow of news, with room for a blockage or an endless circle."

  tab.click("Serve Tomas")
  tab.click("Carry on")
  expect ledger(tab, :goose) == "Tomas: the small talk"
  tab.click("Undo")
  expect ledger(tab, :goose) == "on toast"
  tab.click("Undo")
  expect ledger(tab, :goose) == "The town: the post round"
}

fn expect_true_reading(words: Str, part: Part) {
  (name, some(facts)) = words.cut_text(": ") else panic("a reading begins with a name")
  expect name.lower_ascii() == part.label.lower_ascii() and name[0] is 'A'..='Z'
  expect facts.starts_with("a {part.bulk.name} flow of {part.current.name}, with room for ")
  expect lives.Shape.all.filter(shape => facts.contains(shape.with_article)) == part.shapes
}

fn play_so_far(tab: BrowserTab) -> List<Text?> {
  [tab.stored(:local, "cafe"), tab.attribute(css(".slice[aria-pressed=true]"), "id")]
}

test "however it's pressed, every sign gives its own part, and plays no move" {
  set_time_limit(4m)
  how = each("click", "enter", "space")
  tab = open_tab("/")
  feed(tab, :jam, :odile)  // This swells the card verses.
  scrape_all(tab, [:goose, :purse])
  before = play_so_far(tab)
  for life in Life.all {
    visit(tab, life)
    for part in life.parts() {
      for index in 0..tab.count(css("[data-part={part.name}] .socket")) {
        tab.click("Hint")  // A part's second sign mustn't pass on its first's answer.
        if how == "click" {
          tab.click(sign(part, index))
        } else {
          tab.press_in(sign(part, index), how)
        }

        expect_true_reading(notice(tab), part)
        expect play_so_far(tab) == before
      }
    }
  }

  tab.click("Undo")
  expect ledger(tab, :purse) == "The town: the taxes"
}
