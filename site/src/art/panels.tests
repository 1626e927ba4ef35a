import json
import test_tabs { BrowserTab, css, open_tab, wait }
import ../helpers { marks, open_after, serve, visit }
import ../phones { open_phone }
import ../rules/lives { Life }
import ../rules/troubles { Trouble }
import ../story/clippings { Clipping, Clippings }

with test_tabs

test "the last picture shows the diner's reaction" {
  for (trouble, diner, mood) in [
    (Trouble.jam, Life.odile, "torn"),
    (Trouble.pipe, Life.tomas, "delighted"),
    (Trouble.meeting, Life.asha, "miserable"),
  ] {
    tab = open_tab("/")
    serve(tab, trouble, diner)
    expect tab.count(css("figure:last-child [data-mood={mood}]")) == 1
    tab.click("Carry on")
    expect tab.count(css("[aria-selected=true] [data-mood={mood}]")) == 1
  }
}

test "the last picture marks each end that changed, and looks the same from the scrapbook" {
  tab = open_tab("/")
  serve(tab, :jam, :bram)
  brams: List<Text> = [
    "Funny looks: nothing, better",
    "The till: more, better",
    "Bedtime stories: more, better",
  ]
  expect marks(tab) == brams
  tab.click("Carry on")
  tab.click("Scrapbook")
  tab.click("You’ll Never Guess")
  expect marks(tab) == brams
  tab.click("Carry on")
  tab.click("Close")

  tab.click("Start over")
  serve(tab, :jam, :odile)
  expect marks(tab) == ["The novel: nothing, worse", "The rent: more, better"]
}

test "a mark compares with just before the slice, and not with the usual" {
  tab = open_after([(:purse, :augustus)])
  serve(tab, :goose, :augustus)
  expect marks(tab) == ["The cold vault: more, worse", "His niece: less, worse"]
}

test "if no end changed, the last picture has just the diner in their room" {
  tab = open_after([(:goose, :bram), (:purse, :asha), (:pipe, :asha)])
  serve(tab, :pipe, :bram)
  expect tab.texts(css(".comic h2")) == ["Nothing Doing"] and marks(tab).is_empty()
  expect tab.count(css("figure:last-child .diner.bram")) == 1
  expect tab.count(css("figure:last-child .medallion-icon")) == 0
}

fn every_clipping() -> List<Clipping> {
  clippings.every_snag().map(snag => {
    trouble = Trouble.all.first_where(it => it.shape == snag.shape) else panic("no such trouble")
    Clipping { trouble, flavor: snag.part.current, part: snag.part }
  })
}

test "in all 44 episodes, the last picture agrees with the figures below it" {
  set_time_limit(4m)
  all = every_clipping()
  tab = open_tab("/")
  tab.store(:local, "scrapbook", json.encode(Clippings { all }))
  tab.click("Scrapbook")
  for clipping in all {
    tab.click(clipping.episode().script().title)
    expect marks(tab) == helpers.marks_for_figures(tab) and not marks(tab).is_empty()
    tab.click("Carry on")
  }
}

// They're inside the picture, from left to right with none touching, and below the face and words.
fn expect_ends_in_the_clear(tab: BrowserTab, count: Int) {
  // 720 pixels is the narrowest window that has the three pictures side by side.
  for (width, height) in [(1366, 768), (390, 800), (844, 390), (320, 568), (720, 400)] {
    tab.resize(width, height)
    picture = tab.bounding_box(css("figure:last-child .picture"))
    face = tab.bounding_box(css("figure:last-child :is(ellipse.skin, .diner.town .mustard)"))
    words = tab.bounding_box(css("figure:last-child q"))
    ends = tab.bounding_boxes(css(".changed-end"))
    expect ends.size == count
    var left = picture.x
    for end in ends {
      expect left < end.x and end.x + end.width < picture.x + picture.width
      expect max(face.y + face.height, words.y + words.height) < end.y
      expect end.y + end.height < picture.y + picture.height
      left = end.x + end.width
    }
  }
}

test "Tuesday's last picture has Tomas's three ends, clear of his face and his words" {
  set_time_limit(120s)
  tab = open_phone(390, 800)
  helpers.choose(tab, :tuesday)
  helpers.feed_all(tab, helpers.most_of_tuesday)
  visit(tab, :town)
  tab.tap("Scrape off the traffic jam")
  tab.tap("Serve Tomas")
  wait(3s)
  expect marks(tab) == [
    "The locked drawer: less, better",
    "Sam next door: less, worse",
    "His savings: more, better",
  ]
  expect_ends_in_the_clear(tab, 3)
}

test "in every episode, the ends are clear of the face and the words, on any screen" {
  set_time_limit(4m)
  life = each(Life.all)
  tab = open_phone(390, 800)
  all = every_clipping().filter(it => it.part.life() == life)
  tab.store(:local, "scrapbook", json.encode(Clippings { all }))
  tab.click("Scrapbook")
  for clipping in all {
    script = clipping.episode().script()
    tab.fire_event(script.title, "click")
    wait(3s)
    expect_ends_in_the_clear(tab, script.figures.size)
    tab.press("escape")
  }
}
