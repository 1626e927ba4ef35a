import json
import test_tabs { BrowserTab, css, open_tab, wait }
import ../helpers { feed, marks, open_after, serve, visit }
import ../phones { open_phone }
import ../rules/lives { Life, Stop }
import ../rules/troubles { Trouble }
import ../story/clippings { Clipping, Clippings }

with test_tabs

test "the last picture shows the diner's reaction" {
  for (trouble, diner, mood) in [
    (Trouble.jam, Life.odile, "torn"),
    (Trouble.pipe, Life.tomas, "delighted"),
    (Trouble.meeting, Life.asha, "miserable"),
  ] {
    tab = open_tab("/")
    serve(tab, trouble, diner)
    expect tab.count(css("figure:last-child [data-mood={mood}]")) == 1
    tab.click("Carry on")
    expect tab.count(css("[aria-selected=true] [data-mood={mood}]")) == 1
  }
}

test "the last picture marks each end that changed, and looks the same from the scrapbook" {
  tab = open_tab("/")
  serve(tab, :jam, :bram)
  brams: List<Text> = [
    "Funny looks: nothing, better",
    "The till: more, better",
    "Bedtime stories: more, better",
  ]
  expect marks(tab) == brams
  tab.click("Carry on")
  tab.click("Scrapbook")
  tab.click("You’ll Never Guess")
  expect marks(tab) == brams
  tab.click("Carry on")
  tab.click("Close")

  tab.click("Start over")
  serve(tab, :jam, :odile)
  expect marks(tab) == ["The novel: nothing, worse", "The rent: more, better"]
}

test "a mark compares with just before the slice, and not with the usual" {
  tab = open_after([(:purse, :augustus)])
  serve(tab, :goose, :augustus)
  expect marks(tab) == ["The cold vault: more, worse", "His niece: less, worse"]
}

// The straight lines that an SVG path draws, each from one point to another.
fn lines_of(path: Str) -> List<(Point, Point)> {
  var lines = List<(Point, Point)>(), pen = Point { x: 0.0, y: 0.0 }
  for step in path.replace(" m", ",m").replace(" l", ",l").replace(" v", ",v").split(',') {
    numbers = step.words().list().filter_map(word => word.to_float())
    next = match (step[0], numbers[..]) {
      ('M', [x, y]) => Point { x, y }
      ('m' | 'l', [x, y]) => Point { x: pen.x + x, y: pen.y + y }
      ('v', [y]) => Point { x: pen.x, y: pen.y + y }
      else => panic("a mark is made of straight lines")
    }

    if step[0] is 'l' | 'v' { lines.push((pen, next)) }
    pen = next
  }

  lines
}

// What an end's mark looks like, going by its lines alone. An arrow's three all meet at its tip.
fn drawn_as(tab: BrowserTab, end: Stop) -> Str {
  lines = lines_of(tab.attribute(css("[data-end={end.name}] .trend path"), "d") else "")
  points = lines.flat_map(((from, to)) => [from, to])
  if points.first_where(point => points.count(it => it == point) == 3) is some(tip) {
    if points.all(it => it == tip or it.y > tip.y) { return "an arrow up" }
    if points.all(it => it == tip or it.y < tip.y) { return "an arrow down" }
  }

  middles = lines.map(((from, to)) => from.toward(to, 0.5))
  slants = lines.map(((from, to)) => (to.x - from.x) * (to.y - from.y))
  is_cross = lines.size == 2 and middles[0] == middles[1] and slants[0] * slants[1] < 0.0
  if is_cross { "a cross" } else { "something else" }
}

test "nothing is drawn as a cross, more as an arrow up, and less as an arrow down" {
  tab = open_tab("/")
  serve(tab, :jam, :odile)
  expect drawn_as(tab, :novel) == "a cross" and drawn_as(tab, :rent) == "an arrow up"

  tab.click("Carry on")
  tab.click("Start over")
  feed(tab, :purse, :augustus)
  serve(tab, :goose, :augustus)
  expect drawn_as(tab, :vault) == "an arrow up" and drawn_as(tab, :niece) == "an arrow down"
}

test "if no end changed, the last picture has just the diner in their room" {
  tab = open_after([(:goose, :bram), (:purse, :asha), (:pipe, :asha)])
  serve(tab, :pipe, :bram)
  expect tab.texts(css(".comic h2")) == ["Nothing Doing"] and marks(tab).is_empty()
  expect tab.count(css("figure:last-child .diner.bram")) == 1
  expect tab.count(css("figure:last-child .medallion-icon")) == 0
}

fn every_clipping() -> List<Clipping> {
  clippings.every_snag().map(snag => {
    trouble = Trouble.all.first_where(it => it.shape == snag.shape) else panic("no such trouble")
    Clipping { trouble, flavor: snag.part.flavor, part: snag.part }
  })
}

test "in all 44 episodes, the last picture agrees with the figures below it" {
  set_time_limit(4m)
  all = every_clipping()
  tab = open_tab("/")
  tab.store(:local, "scrapbook", json.encode(Clippings { all }))
  tab.click("Scrapbook")
  for clipping in all {
    tab.click(clipping.episode().script().title)
    expect marks(tab) == helpers.marks_for_figures(tab) and not marks(tab).is_empty()
    tab.click("Carry on")
  }
}

// They're inside the picture, from left to right with none touching, and below the face and words.
fn expect_ends_in_the_clear(tab: BrowserTab, count: Int) {
  // 720 pixels is the narrowest window that has the three pictures side by side.
  for (width, height) in [(1366, 768), (390, 800), (844, 390), (320, 568), (720, 400)] {
    tab.resize(width, height)
    picture = tab.bounding_box(css("figure:last-child .picture"))
    face = tab.bounding_box(css("figure:last-child :is(ellipse.skin, .diner.town .mustard)"))
    words = tab.bounding_box(css("figure:last-child q"))
    ends = tab.bounding_boxes(css(".changed-end"))
    expect ends.size == count
    var left = picture.x
    for end in ends {
      expect left < end.x and end.x + end.width < picture.x + picture.width
      expect max(face.y + face.height, words.y + words.height) < end.y
      expect end.y + end.height < picture.y + picture.height
      left = end.x + end.width
    }
  }
}

test "Tuesday's last picture has Tomas's three ends, clear of his face and his words" {
  set_time_limit(120s)
  tab = open_phone(390, 800)
  helpers.choose(tab, :tuesday)
  helpers.feed_all(tab, helpers.most_of_tuesday)
  visit(tab, :town)
  tab.tap("Scrape off the traffic jam")
  tab.tap("Serve Tomas")
  wait(3s)
  expect marks(tab) == [
    "The locked drawer: less, better",
    "Sam next door: less, worse",
    "His savings: more, better",
  ]
  expect_ends_in_the_clear(tab, 3)
}

test "in every episode, the ends are clear of the face and the words, on any screen" {
  set_time_limit(4m)
  life = each(Life.all)
  tab = open_phone(390, 800)
  all = every_clipping().filter(it => it.part.life() == life)
  tab.store(:local, "scrapbook", json.encode(Clippings { all }))
  tab.click("Scrapbook")
  for clipping in all {
    script = clipping.episode().script()
    tab.fire_event(script.title, "click")
    wait(3s)
    expect_ends_in_the_clear(tab, script.figures.size)
    tab.press("escape")
  }
}
