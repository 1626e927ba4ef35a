import test_tabs { BrowserTab, css, open_tab }
import ./helpers { feed, gauges, ledger, open_after, open_on, serve, visit }

with test_tabs

// The remark is on the card, and above the map too for when the card is out of sight.
fn remark(tab: BrowserTab) -> Text {
  tab.resize(1280, 720)
  on_card = tab.texts(css(".life-card blockquote")).join("")
  tab.resize(390, 844)
  expect tab.texts(css(".remark")) == ["“{on_card}”"]
  on_card
}

test "a diner opens with their usual remark while nothing has changed" {
  tab = open_tab("/")
  expect remark(tab) == "Coo. (Nothing here gets where it’s going. Kindly take it all away.)"
  visit(tab, :odile)
  expect remark(tab) == "I could sleep, if only the reviews would stop finding me."
  visit(tab, :bram)
  expect remark(tab) == "They’re saying that I buy my croissants frozen. Frozen!"
}

test "Odile grumbles about the novel once she can sleep, and is thankful once it flows" {
  tab = open_after([(:jam, :odile), (:goose, :odile)])
  expect remark(tab) == "The novel is so far behind that my heroine has taken another job."
  tab.click("Scrape off the traffic jam")
  expect remark(tab) == "Nine hours! I dreamed that I was out of print, and I didn’t mind."
}

test "Nell grumbles about the hull, and not the moneylender who gets less" {
  tab = open_after([(:jam, :nell)])
  expect remark(tab) == "The hull is so short of mending that the herring let themselves in."
}

test "Tomas grumbles about his savings once his letters are getting out" {
  tab = open_after([(:pipe, :tomas), (:purse, :tomas)])
  expect remark(tab) == "My savings have been abridged. There used to be a second page."
}

test "the pigeon grumbles about the school when that's all that's short" {
  tab = open_after([
    (:goose, :bram), (:jam, :odile), (:pipe, :tomas), (:meeting, :odile), (:carousel, :asha),
  ])
  visit(tab, :town)
  expect gauges(tab) == ["100%", "100%", "75%"]
  expect remark(tab) == "Coo. (The school is short of roof. It rained all through fractions.)"
}

test "the counter shows each mood, and the card shows what gets through" {
  tab = open_tab("/")
  expect tab.texts(css(".seat .mood")) == ["Miserable"] + List<Text>.filled(6, "As ever")
  expect gauges(tab) == ["0%", "0%", "0%"]
  visit(tab, :odile)
  expect tab.texts(css(".life-card h2")) == ["Odile Marsh"]
  expect tab.texts(css(".gauge .end-name")) == ["Lying awake", "The novel", "The rent"]
  expect tab.texts(css(".gauge small")) == ["wants less", "wants more", "wants more"]
  expect gauges(tab) == ["100%", "100%", "100%"]
}

test "a gauge's bar is half full at the usual amount, and stops at twice that" {
  tab = open_tab("/")
  feed(tab, :jam, :odile)
  bars =
    [1, 2, 3].map(row => tab.attribute(css(".gauge:nth-child({row}) .bar span"), "style") else "")
  expect bars == ["width: 50%;", "width: 0%;", "width: 100%;"]
}

test "an order is marked on its own gauge, and goes by the figure there" {
  tab = open_on(:friday)
  expect tab.texts(css(".today .order")) == ["Order: The cold vault at most 40%"]
  expect tab.count(css(".gauge .order, .flag")) == 0
  feed(tab, :purse, :augustus)
  expect tab.texts(css(".gauge:has(.order, .flag) .end-name")) == ["The cold vault"]
  expect tab.texts(css(".gauge .order")) == ["Order: at most 40%"]
  expect tab.attribute(css(".flag"), "style") == "left: 20%;"
  expect tab.texts(css("[data-seat=augustus] .mood")) == ["Delighted"]
  expect gauges(tab)[0] == "50%" and helpers.verdict(tab) == "Not met"

  feed(tab, :meeting, :augustus)
  expect ledger(tab, :meeting) == "Augustus: the stock tips"
  expect gauges(tab)[0] == "38%" and helpers.verdict(tab) == "Met"
}

test "a hull that gets 18.75% shows as 19%, in the comic and on its gauge" {
  tab = open_after([(:pipe, :nell), (:goose, :nell)])
  serve(tab, :purse, :nell)
  expect tab.texts(css(".changes li")) == ["A sound hull: 38% → 19%"]
  tab.click("Carry on")
  expect gauges(tab) == ["38%", "19%", "38%"]
}

test "Odile's 87.5% and 43.75% are rounded up" {
  tab = open_after([(:purse, :odile), (:pipe, :tomas)])
  feed(tab, :pipe, :odile)
  expect gauges(tab) == ["100%", "88%", "44%"]
}
