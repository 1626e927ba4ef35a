import test_tabs { css, open_tab }
import ./helpers { feed, feed_all, gauges, notice, open_after, open_at, open_on, score, visit }
import ./rules/cafe { Place }
import ./rules/lives { Life, Part }
import ./rules/troubles { Trouble }

with test_tabs

test "the paper reports who has what" {
  tab = open_after([(:jam, :bram), (:meeting, :odile), (:purse, :odile)])
  expect tab.texts(css(".score")) == ["1 of 7 delighted"]

  tab.click("Close up")
  expect tab.texts(css(".summary")) == [
    "The café served 3 slices today. It delighted 1 of its 6 customers, and left 3 troubles in the town.",
  ]
  expect tab.texts(css(".gazette .mood"))[..4] == ["Miserable", "Torn", "Delighted", "As ever"]
  expect tab.texts(css(".gazette li p"))[1..4]
    == ["The endless meeting, the holey purse", "The traffic jam", "No trouble"]

  tab.click("Keep serving")
  expect tab.count(css(".gazette")) == 0 and tab.texts(css(".score")) == ["1 of 7 delighted"]
}

test "everyone can be delighted with eight slices, and then the day closes by itself" {
  set_time_limit(120s)
  tab = open_after(helpers.perfect_monday)
  expect tab.texts(css(".gazette h2")) == ["Same Troubles as Ever; Everyone Thrilled"]
  expect tab.has_text(css(".summary"), "served 8 slices")
  expect tab.has_text(css(".summary"), "The cook is speechless.")
  expect tab.texts(css(".score")) == ["7 of 7 delighted"]

  tab.click("Keep serving")
  expect notice(tab).starts_with("Everyone is delighted.")
  expect tab.has_text(css("blockquote"), "Nine hours!")
  tab.click("Close up")
  tab.click("Start over")
  expect tab.count(css(".gazette")) == 0 and tab.texts(css(".score")) == ["0 of 7 delighted"]
}

// Each trouble's part on a perfect day, and one in the same life where it delights nobody.
const perfect_and_spoiling: List<(Trouble, Part, Part)> = [
  (:jam, :interest, :haul),
  (:goose, :rumor, :walk_home),
  (:pipe, :letters, :wages),
  (:purse, :hoard, :watering),
  (:meeting, :reviews, :chapter),
  (:carousel, :favors, :results),
]

test "a day isn't perfect if any one customer is left out" {
  set_time_limit(120s)
  for (last, _, spoiling) in perfect_and_spoiling {
    places = perfect_and_spoiling.map(((trouble, part, _)) => {
      (trouble, if trouble == last { Place.toast(spoiling.flavor) } else { Place.lodged(part) })
    })

    tab = open_at(cafe.monday_with(places, servings: 7))
    tab.click("Serve {spoiling.life().diner}")
    tab.click("Carry on")
    expect tab.count(css(".gazette")) == 0 and tab.texts(css(".score")) == ["6 of 7 delighted"]
    expect notice(tab) == "Scrape a trouble onto toast, or choose another diner at the counter."

    tab.click("Close up")
    expect tab.texts(css(".gazette h2")) == ["Town Runs Smoothly, at Some Cost"]
    expect tab.texts(css(".summary")) == [
      "The café served 8 slices today. It delighted 5 of its 6 customers, and left 0 troubles in the town.",
    ]
    tab.close()
  }
}

test "a paper that's left open doesn't go on saying that nothing has changed" {
  (reader, other) = (open_tab("/"), open_tab("/"))
  reader.click("Close up")
  expect reader.is_visible("Café Opens; Nothing Changes")
  feed(other, :jam, :bram)
  expect not reader.is_visible("Café Opens; Nothing Changes")
}

test "whatever another tab does, the paper stays open exactly if the day is unchanged" {
  (reader, other) = (open_tab("/"), open_tab("/"))
  feed(other, :jam, :bram)
  reader.click("Close up")
  places = reader.texts(css(".ledger small"))
  other.click(
    each("Scrape off the traffic jam", "Undo", "Start over", "Serve Nell", "Hint", "Close up")
  )
  expect (reader.count(css(".gazette")) == 1) == (other.texts(css(".ledger small")) == places)
}

test "the diners blame breakfast only once the miserable outnumber the delighted" {
  tab = open_after([(:jam, :bram), (:pipe, :odile)])
  tab.click("Close up")
  expect tab.texts(css(".gazette .mood"))[1..]
    == ["Miserable", "Delighted", "As ever", "As ever", "As ever", "As ever"]
  expect tab.texts(css(".gazette h2")) == ["Toast Does Some Good, Experts Concede"]

  tab.click("Keep serving")
  feed(tab, :meeting, :asha)
  tab.click("Close up")
  expect tab.texts(css(".gazette .mood"))[1..]
    == ["Miserable", "Delighted", "As ever", "Miserable", "As ever", "As ever"]
  expect tab.texts(css(".gazette h2")) == ["Diners Blame Breakfast"]
}

test "the paper names the day, and leaves out those who are away" {
  tab = open_on(:sunday)
  feed(tab, :meeting, :odile)
  tab.click("Close up")
  expect tab.texts(css(".edition")) == ["Sunday’s edition"]
  expect tab.texts(css(".gazette h3")) == ["The town", "Odile", "Augustus", "Nell"]
  expect tab.texts(css(".summary")) == [
    "The café served 1 slice today. It delighted 1 of its 3 customers, and left 5 troubles in the town.",
  ]
}

test "a perfect Tuesday has five portraits, and the paper offers Wednesday" {
  set_time_limit(120s)
  tab = open_on(:tuesday)
  feed_all(tab, helpers.most_of_tuesday + [(Trouble.jam, Life.tomas)])
  expect tab.texts(css(".gazette h2")) == ["Same Troubles as Ever; Everyone Thrilled"]
  expect tab.count(css(".gazette li")) == 5 and tab.count(css(".gazette .order")) == 0
  tab.click("On to Wednesday")
  expect helpers.today(tab) == "Wednesday" and score(tab) == "0 of 6 delighted"
  expect tab.count(css(".gazette")) == 0
}

test "delighting everyone isn't enough while the order is unmet" {
  set_time_limit(120s)
  tab = open_on(:wednesday)
  feed_all(tab, helpers.delightful_wednesday)
  expect score(tab) == "6 of 6 delighted" and tab.count(css(".gazette")) == 0
  visit(tab, :tomas)
  expect gauges(tab)[2] == "100%" and helpers.verdict(tab) == "Not met"
  expect notice(tab) == "Scrape a trouble onto toast, or choose another diner at the counter."

  tab.click("Close up")
  expect tab.texts(css(".gazette h2")) == ["Toast Does Some Good, Experts Concede"]
  expect tab.texts(css(".gazette .order"))
    == ["Tomas’s savings at least 200%: the order wasn’t met."]
  expect tab.texts(css(".gazette button")) == ["Keep serving", "Start over"]
}

test "a perfect Sunday has four portraits, and no day after it" {
  set_time_limit(120s)
  tab = open_on(:sunday)
  feed_all(tab, [
    (:meeting, :augustus), (:goose, :augustus), (:jam, :nell), (:pipe, :nell), (:purse, :nell),
    (:carousel, :augustus), (:pipe, :augustus), (:jam, :odile), (:carousel, :odile),
    (:jam, :augustus), (:jam, :nell),
  ])
  expect tab.texts(css(".summary")) == [
    "The café served 11 slices today. Every trouble has found a life that needed it. The cook is speechless.",
  ]
  expect tab.texts(css(".gazette .order")) == ["Nell’s hull at least 200%: the order was met."]
  expect tab.count(css(".gazette li")) == 4
  expect tab.texts(css(".gazette button")) == ["Keep serving", "Start over"]
  tab.click("Keep serving")
  expect gauges(tab)[1] == "200%" and helpers.verdict(tab) == "Met"
}
