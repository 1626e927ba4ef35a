import json
import test_tabs { BoundingBox, BrowserTab, css, open_blank_tab, open_tab, wait }
import ./helpers { ledger, sign, store_day, visit }
import ./rules/cafe { Cafe, Refusal }
import ./rules/lives { Current, Life, Part }
import ./rules/troubles { Slice, Trouble }
import ./story/clippings { Clippings }
import ./story/episode { Episode }

with test_tabs

test "on a phone the map stands upright, the page fits, and taps can serve a slice" {
  tab = open_blank_tab()
  tab.add_touch_screen()
  tab.resize(360, 740)
  tab.visit("/")
  expect tab.attribute(css(".map"), "viewBox") == "0 0 440 680"

  for name in ["the stubborn goose", "the burst pipe", "the holey purse"] {
    tab.tap("Scrape off {name}")
  }

  wait(1s)
  expect not tab.overflows_horizontally(css("html"))
  tab.tap(css("#slice-goose"))
  tab.tap("Serve Bram")
  expect not tab.overflows_horizontally(css(".comic"))
  expect ledger(tab, :goose) == "Bram: the rumor"

  tab.resize(1000, 800)
  wait(1s)
  expect tab.attribute(css(".map"), "viewBox") == "0 0 900 440"
}

fn open_phone(width: Int, height: Int) -> BrowserTab {
  tab = open_blank_tab()
  tab.add_touch_screen()
  tab.resize(width, height)
  tab.visit("/")
  tab.set_frame_rate(4)
  tab
}

fn fits(box: BoundingBox, width: Int, height: Int) -> Bool {
  0.0 <= box.x
    and box.x + box.width <= F64(width)
    and 0.0 <= box.y
    and box.y + box.height <= F64(height)
}

// The notice and the counter stay put as the page scrolls, so either could cover the part.
fn expect_in_sight(tab: BrowserTab, part: Part, width: Int, height: Int) {
  scraped = tab.bounding_box(css(".part[data-part={part.name}]"))
  expect fits(scraped, width, height)
  expect not scraped.overlaps(tab.bounding_box(css(".notice")))
  expect not scraped.overlaps(tab.bounding_box(css(".counter")))

  plates = tab.bounding_boxes(css(".plate"))
  expect plates.size == 7
  expect (plates + tab.bounding_boxes(css(".slice"))).all(box => fits(box, width, height))
}

test "on a phone held sideways, a scrape leaves the part, the slice and the plates in sight" {
  tab = open_phone(844, 390)
  tab.tap("Scrape off the stubborn goose")
  wait(1s)
  expect_in_sight(tab, :post_round, 844, 390)
  tab.tap("Serve Bram")
  expect ledger(tab, :goose) == "Bram: the rumor"
}

// A tap would first scroll to the trouble, where a player can press one that's mostly hidden.
fn scrape_after_scrolling(tab: BrowserTab, trouble: Trouble, pixels: F64) {
  tab.scroll_by(css(".counter"), 0, pixels)
  tab.fire_event("Scrape off {trouble.label}", "click")
  wait(1s)  // The knife counts toward a part's box until it has gone.
}

test "held sideways, every part is in sight once it's scraped, wherever the page was scrolled to" {
  set_time_limit(4m)
  tab = open_phone(844, 390)
  for life in Life.all {
    visit(tab, life)
    days = cafe.all_days(life)
    for part in life.parts() {
      day = days.first_where(it => it.trouble_on(part) is not none) else continue
      trouble = day.trouble_on(part) else panic("that's how the day was chosen")
      for pixels in [-2000.0, 2000.0] {
        store_day(tab, day)
        scrape_after_scrolling(tab, trouble, pixels)
        expect_in_sight(tab, part, 844, 390)
      }
    }
  }
}

test "smaller and larger phones keep it all in sight too, as the rack fills" {
  set_time_limit(120s)
  tab = open_phone(844, 390)
  for (width, height) in [(568, 320), (667, 375), (844, 390), (932, 430)] {
    tab.resize(width, height)
    tab.click("Start over")
    for trouble in [Trouble.purse, :jam, :carousel] {
      scrape_after_scrolling(tab, trouble, -2000.0)
      expect_in_sight(tab, trouble.home, width, height)
    }

    expect tab.count(css(".slice")) == 3 and not tab.overflows_horizontally(css("html"))
  }
}

// The middle of whatever has the focus is in the window, and not behind the notice or the counter.
fn expect_focus_in_sight(tab: BrowserTab) {
  (focused, notice) = (tab.bounding_box(css(":focus")), tab.bounding_box(css(".notice")))
  middle = focused.y + focused.height / 2.0
  expect 0.0 < middle < tab.bounding_box(css(".counter")).y
  if focused.overlaps(notice) { expect middle > notice.y + notice.height }
}

test "on a laptop that's zoomed in, Tab doesn't leave the focus behind the counter" {
  tab = open_tab("/")
  tab.resize(853, 480)
  tab.focus("Scrape off the stubborn goose")
  while not tab.is_focused("Scrape off the holey purse") { tab.press("tab") }
  expect_focus_in_sight(tab)
}

// Between them, these have every layout of the counter, at about its least room.
const small_windows: List<(Int, Int)> = [
  (568, 320), (853, 480), (360, 640), (900, 530), (1280, 550),
]

test "in a small window, all that Tab reaches in a life is in sight, going either way" {
  set_time_limit(4m)
  tab = open_tab("/")
  tab.set_frame_rate(4)
  tab.click("Scrape off the holey purse")  // This bares a sign, and makes the counter taller.
  stops = tab.count(css(".scene :is([tabindex='0'], button)"))
  for (width, height) in small_windows {
    tab.resize(width, height)
    tab.focus("What next?")
    tab.press("tab")
    for key in ["tab", "shift+tab"] {
      for _ in 0..stops {
        tab.press(key)
        if tab.count(css(".scene :focus")) == 1 { expect_focus_in_sight(tab) }
      }

      expect tab.is_focused(if key == "tab" { "Hint" } else { css(".scene") })
    }
  }
}

fn expect_notice_in_sight(tab: BrowserTab, words: Str) {
  wait(1s)
  expect helpers.notice(tab).contains(words)
  notice = tab.bounding_box(css(".notice"))
  expect notice.y > -1.0  // The page scrolls by whole pixels.
  expect not notice.overlaps(tab.bounding_box(css(".counter")))
}

test "on a phone held sideways, a slice that's sent back is explained, even from the page's foot" {
  tab = open_phone(844, 390)
  tab.tap("Scrape off the endless meeting")
  tab.scroll_by(css(".counter"), 0, 2000)
  tab.tap("Serve Nell")
  expect_notice_in_sight(tab, "Nell sends it back.")
}

// Presses a control without scrolling to it, as low as the page goes.
fn expect_answer_in_sight(tab: BrowserTab, control: Str, words: Str) {
  tab.scroll_by(css(".counter"), 0, 2000)
  tab.fire_event(control, "click")
  expect_notice_in_sight(tab, words)
}

test "in a small window, every hint and every refusal is brought into sight" {
  set_time_limit(4m)
  tab = open_phone(844, 390)
  for (width, height) in small_windows {
    tab.resize(width, height)
    tab.click("Start over")
    expect_answer_in_sight(tab, "Serve Bram", "There’s nothing to serve.")
    for trouble in [Trouble.jam, :goose, :meeting] { scrape_after_scrolling(tab, trouble, 0.0) }
    expect_answer_in_sight(tab, "Scrape off the holey purse", "The toast rack is full.")
    expect_answer_in_sight(tab, "Serve Nell", "Nell sends it back.")
    visit(tab, :bram)  // His hint has the most offers.
    expect_answer_in_sight(tab, "Hint", "The cook says")
    expect_answer_in_sight(tab, "What next?", "slices to go.")
  }
}

test "in a small window, a long hint that asks for no flavor is brought into sight" {
  set_time_limit(120s)
  tab = open_phone(844, 390)
  helpers.choose(tab, :thursday)
  helpers.feed_all(tab, [(:goose, :asha), (:pipe, :asha), (:purse, :asha)])
  for (width, height) in small_windows {
    tab.resize(width, height)
    expect_answer_in_sight(tab, "Hint", "and then try an endless circle on the little favors. No")
  }
}

test "on a phone held either way, a tap on a sign gives the true size of a swollen part" {
  (width, height) = each((390, 800), (844, 390))
  tab = open_phone(width, height)
  helpers.feed(tab, :jam, :odile)
  tab.tap(sign(:verses))
  expect_notice_in_sight(tab, "The card verses: a small flow of money, with room for a leak.")
}

// A finger that's meant for a sign mustn't land on a trouble, so the rest of the life is crowded.
test "on a phone held either way, every sign can be tapped among troubles, and read at once" {
  set_time_limit(4m)
  (width, height) = each((360, 640), (568, 320), (844, 390))
  tab = open_phone(width, height)
  for life in Life.all {
    visit(tab, life)
    days = cafe.all_days(life)
    for part in life.parts() {
      day = days.filter(it => it.trouble_on(part) is none).max_by(it => it.troubles_in(life).size)
        else panic("a life can be clear")
      store_day(tab, day)
      for index in 0..part.shapes.size {
        tab.fire_event("Hint", "click")  // This clears the last sign's answer.
        tab.scroll_by(css(".counter"), 0, 2000)
        tab.tap(sign(part, index))
        expect_notice_in_sight(tab, ": a {part.bulk.name} flow of {part.current.name}")
        expect tab.stored(:local, "cafe") == json.encode(day)
      }
    }
  }
}

// The longest ending that a life can have, and a day with the slice for it on toast.
fn longest_ending(life: Life) -> (Text, Cafe) {
  var longest = (Text(""), Cafe())
  for day in cafe.all_days(life) {
    for trouble in Trouble.all.filter(it => not day.troubles_in(life).has(it)) {
      for flavor in Current.all {
        ready = cafe.with_slice(day, Slice { trouble, flavor })
        var later = copy ready
        part = later.serve(trouble, life) catch Refusal(_) { continue }
        ending = Episode { trouble, part, others: day.snags(life) }.telling().aftermath
        if ending.size > longest.0.size { longest = (ending, ready) }
      }
    }
  }

  longest
}

test "each life's longest ending fits its panel, on a phone held either way" {
  set_time_limit(4m)
  tab = open_phone(390, 800)
  words = css("figure:last-child figcaption")
  for life in Life.all {
    (ending, day) = longest_ending(life)
    store_day(tab, day)
    tab.tap("Serve {life.diner}")
    wait(3s)
    expect tab.texts(words) == [ending]
    for (width, height) in [(320, 568), (390, 800), (844, 390)] {
      tab.resize(width, height)
      (caption, panel) = (tab.bounding_box(words), tab.bounding_box(css("figure:last-child")))
      expect caption.y + caption.height <= panel.y + panel.height
      expect caption.height <= tab.bounding_box(css(".comic")).height
      expect not tab.overflows_horizontally(css(".comic, figcaption"))
    }

    tab.tap("Carry on")
  }
}

// They're inside the picture, from left to right with none touching, and below the face and words.
fn expect_ends_in_the_clear(tab: BrowserTab, count: Int) {
  // 720 pixels is the narrowest window that has the three pictures side by side.
  for (width, height) in [(1366, 768), (390, 800), (844, 390), (320, 568), (720, 400)] {
    tab.resize(width, height)
    picture = tab.bounding_box(css("figure:last-child .picture"))
    face = tab.bounding_box(css("figure:last-child :is(ellipse.skin, .diner.town .mustard)"))
    words = tab.bounding_box(css("figure:last-child q"))
    ends = tab.bounding_boxes(css(".changed-end"))
    expect ends.size == count
    var left = picture.x
    for end in ends {
      expect left < end.x and end.x + end.width < picture.x + picture.width
      expect max(face.y + face.height, words.y + words.height) < end.y
      expect end.y + end.height < picture.y + picture.height
      left = end.x + end.width
    }
  }
}

test "Tuesday's last picture has Tomas's three ends, clear of his face and his words" {
  set_time_limit(120s)
  tab = open_phone(390, 800)
  helpers.choose(tab, :tuesday)
  helpers.feed_all(tab, helpers.most_of_tuesday)
  visit(tab, :town)
  tab.tap("Scrape off the traffic jam")
  tab.tap("Serve Tomas")
  wait(3s)
  expect helpers.marks(tab) == [
    "The locked drawer: less, better",
    "Sam next door: less, worse",
    "His savings: more, better",
  ]
  expect_ends_in_the_clear(tab, 3)
}

test "in every episode, the ends are clear of the face and the words, on any screen" {
  set_time_limit(4m)
  life = each(Life.all)
  tab = open_phone(390, 800)
  all = helpers.every_clipping().filter(it => it.part.life() == life)
  tab.store(:local, "scrapbook", json.encode(Clippings { all }))
  tab.click("Scrapbook")
  for clipping in all {
    script = clipping.episode().script()
    tab.fire_event(script.title, "click")
    wait(3s)
    expect_ends_in_the_clear(tab, script.figures.size)
    tab.press("escape")
  }
}

// It's all in the window, and isn't behind the counter.
fn expect_readable(tab: BrowserTab, target: Str, width: Int, height: Int) {
  box = tab.bounding_box(target)
  expect fits(box, width, height) and not box.overlaps(tab.bounding_box(css(".counter")))
}

test "on a phone held either way, a finger can choose Sunday, and read its order and the cook" {
  (width, height) = each((390, 800), (844, 390))
  tab = open_phone(width, height)
  tab.tap("Week")
  wait(1s)
  cards = tab.bounding_boxes(css(".day-card"))
  expect cards.all(card => fits(card, width, height) and cards.count(it => it.overlaps(card)) == 1)
  expect not tab.overflows_horizontally(css(".calendar, .day-card"))

  tab.tap("Sunday")
  wait(1s)
  expect tab.texts(css(".today .order")) == ["Order: Nell’s hull at least 200%"]
  expect_readable(tab, css(".today p"), width, height)
  tab.tap("What next?")
  expect_notice_in_sight(tab, "11 slices to go.")
  expect_readable(tab, css(".notice"), width, height)

  tab.tap(css("[data-seat=asha]"))
  expect_notice_in_sight(tab, "Asha is away today.")
}

test "on a small phone, the next day's order is in sight, even if the paper came at the page's foot" {
  set_time_limit(120s)
  (width, height) = each((320, 568), (568, 320))
  tab = open_phone(width, height)
  helpers.choose(tab, :tuesday)
  helpers.feed_all(tab, helpers.most_of_tuesday + [(Trouble.jam, Life.tomas)])
  tab.tap("Keep serving")
  tab.scroll_by(css(".counter"), 0, 2000)
  tab.fire_event("Close up", "click")
  tab.tap("On to Wednesday")
  wait(1s)
  expect_readable(tab, css(".today p"), width, height)
  expect not tab.overflows_horizontally(css("html"))
}
