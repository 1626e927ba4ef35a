import test_tabs { BrowserTab, css, open_tab }
import ./helpers { feed, feed_all, gauges, ledger, notice, open_after, open_on, serve, visit }

with test_tabs

fn hint(tab: BrowserTab) -> Text {
  tab.click("Hint")
  notice(tab)
}

test "the cook asks for no slice if scraping will do, and for nothing once it's done" {
  tab = open_after([(:jam, :odile), (:goose, :odile)])
  expect gauges(tab) == ["0%", "0%", "600%"]
  expect hint(tab) == "The cook says: just scrape off the traffic jam."
  tab.click("Scrape off the traffic jam")
  expect gauges(tab) == ["0%", "150%", "150%"]
  expect hint(tab) == "The cook says: Odile is delighted already."
}

test "the cook would rather scrape than serve, even if one more slice would do" {
  tab = open_after([(:pipe, :tomas), (:purse, :tomas)])
  expect gauges(tab) == ["50%", "200%", "50%"]
  expect hint(tab) == "The cook says: just scrape off the holey purse."
}

test "the cook has a trouble scraped off first, if it would spoil the slice" {
  tab = open_after([(:jam, :nell)])
  expect gauges(tab) == ["25%", "25%", "25%"]
  expect hint(tab)
    == "The cook says: scrape off the traffic jam, and then try a blockage on the interest, "
      + "from a slice that tastes of money."
}

test "the cook leaves a trouble be, if the slice will make up for it" {
  tab = open_after([(:goose, :nell)])
  expect ledger(tab, :goose) == "Nell: the forecast"
  expect hint(tab)
    == "The cook says: try a blockage on the interest, from a slice that tastes of money."
}

test "the cook offers every slice that would do" {
  tab = open_tab("/")
  visit(tab, :odile)
  expect hint(tab)
    == "The cook says: try a blockage on the reviews or an endless circle on the reviews, "
      + "from a slice that tastes of news."
  visit(tab, :bram)
  expect hint(tab)
    == "The cook says: try a blockage on the rumor, an endless circle on the rumor or a leak on "
      + "the whispers, from a slice that tastes of news."
}

test "the town needs nothing once it's clear" {
  tab = open_after([
    (:jam, :odile), (:goose, :odile), (:pipe, :bram), (:purse, :bram), (:meeting, :asha),
    (:carousel, :asha),
  ])
  visit(tab, :town)
  expect hint(tab) == "The cook says: the town needs nothing. Leave well alone."
}

// The remark is on the card, and above the map too for when the card is out of sight.
fn remark(tab: BrowserTab) -> Text {
  tab.resize(1280, 720)
  on_card = tab.texts(css(".life-card blockquote")).join("")
  tab.resize(390, 844)
  expect tab.texts(css(".remark")) == ["“{on_card}”"]
  on_card
}

test "a diner opens with their usual remark while nothing has changed" {
  tab = open_tab("/")
  expect remark(tab) == "Coo. (Nothing here gets where it’s going. Kindly take it all away.)"
  visit(tab, :odile)
  expect remark(tab) == "I could sleep, if only the reviews would stop finding me."
  visit(tab, :bram)
  expect remark(tab) == "They’re saying that I buy my croissants frozen. Frozen!"
}

test "Odile grumbles about the novel once she can sleep, and is thankful once it flows" {
  tab = open_after([(:jam, :odile), (:goose, :odile)])
  expect remark(tab) == "The novel is so far behind that my heroine has taken another job."
  tab.click("Scrape off the traffic jam")
  expect remark(tab) == "Nine hours! I dreamed that I was out of print, and I didn’t mind."
}

test "Nell grumbles about the hull, and not the moneylender who gets less" {
  tab = open_after([(:jam, :nell)])
  expect remark(tab) == "The hull is so short of mending that the herring let themselves in."
}

test "Tomas grumbles about his savings once his letters are getting out" {
  tab = open_after([(:pipe, :tomas), (:purse, :tomas)])
  expect remark(tab) == "My savings have been abridged. There used to be a second page."
}

test "the pigeon grumbles about the school when that's all that's short" {
  tab = open_after([
    (:goose, :bram), (:jam, :odile), (:pipe, :tomas), (:meeting, :odile), (:carousel, :asha),
  ])
  visit(tab, :town)
  expect gauges(tab) == ["100%", "100%", "75%"]
  expect remark(tab) == "Coo. (The school is short of roof. It rained all through fractions.)"
}

test "an order is marked on its own gauge, and goes by the figure there" {
  tab = open_on(:friday)
  expect tab.texts(css(".today .order")) == ["Order: The cold vault at most 40%"]
  expect tab.count(css(".gauge .order, .flag")) == 0
  feed(tab, :purse, :augustus)
  expect tab.texts(css(".gauge:has(.order, .flag) .end-name")) == ["The cold vault"]
  expect tab.texts(css(".gauge .order")) == ["Order: at most 40%"]
  expect tab.attribute(css(".flag"), "style") == "left: 20%;"
  expect tab.texts(css("[data-seat=augustus] .mood")) == ["Delighted"]
  expect gauges(tab)[0] == "50%" and helpers.verdict(tab) == "Not met"

  feed(tab, :meeting, :augustus)
  expect ledger(tab, :meeting) == "Augustus: the stock tips"
  expect gauges(tab)[0] == "38%" and helpers.verdict(tab) == "Met"
}

test "a delighted customer's hint adds their own order, for as long as it's unmet" {
  set_time_limit(120s)
  tab = open_on(:wednesday)
  feed_all(tab, helpers.delightful_wednesday)
  expect hint(tab) == "The cook says: Asha is delighted already."
  visit(tab, :tomas)
  expect hint(tab)
    == "The cook says: Tomas is delighted already. The order isn’t met yet: Tomas’s savings at least 200%."

  feed(tab, :jam, :tomas)
  expect gauges(tab)[2] == "200%"
  expect hint(tab) == "The cook says: Tomas is delighted already."
}

const nells_hint_by_size = "The cook says: try a blockage on the interest. "
  + "No other part can give it the taste of money today, so it has to land there by size."

test "on Thursday, Nell's and Asha's hints ask for no flavor, and size is enough" {
  tab = open_on(:thursday)
  visit(tab, :nell)
  expect hint(tab) == nells_hint_by_size
  visit(tab, :asha)
  expect hint(tab)
    == "The cook says: try an endless circle on the little favors. "
      + "No other part can give it the taste of chores today, so it has to land there by size."

  feed_all(tab, [(:carousel, :bram), (:carousel, :asha)])
  expect ledger(tab, :carousel) == "Asha: the little favors"
  expect tab.texts(css("[data-seat=asha] .mood")) == ["Delighted"]
}

test "a hint asks for a flavor that no other part gives, while a slice on toast has it" {
  tab = open_on(:thursday)
  feed_all(tab, [(:jam, :nell), (:goose, :nell)])
  expect ledger(tab, :goose) == "Nell: the interest"
  tab.click("Scrape off the stubborn goose")
  expect hint(tab)
    == "The cook says: try a blockage on the interest, from a slice that tastes of money."

  for _ in 0..3 { tab.click("Undo") }
  expect ledger(tab, :goose) == "The town: the post round"
  expect hint(tab) == nells_hint_by_size
}

test "a hint that asks for no flavor still names the troubles to scrape off first" {
  tab = open_on(:thursday)
  feed_all(tab, [(:pipe, :nell), (:purse, :nell)])
  expect hint(tab)
    == "The cook says: scrape off the burst pipe, and then try a blockage on the interest. "
      + "No other part can give it the taste of money today, so it has to land there by size."
}

test "while Asha is away, Bram's hint leaves out the leak that would have to taste of news" {
  offers = "try a blockage on the rumor or an endless circle on the rumor, from a slice that tastes of news."
  tab = open_on(:tuesday)
  visit(tab, :bram)
  expect hint(tab) == "The cook says: {offers}"
  helpers.choose(tab, :saturday)
  visit(tab, :bram)
  expect hint(tab) == "The cook says: scrape off the endless meeting, and then {offers}"
}

test "a hull that gets 18.75% shows as 19%, in the comic and on its gauge" {
  tab = open_after([(:pipe, :nell), (:goose, :nell)])
  serve(tab, :purse, :nell)
  expect tab.texts(css(".changes li")) == ["A sound hull: 38% → 19%"]
  tab.click("Carry on")
  expect gauges(tab) == ["38%", "19%", "38%"]
}

test "Odile's 87.5% and 43.75% are rounded up" {
  tab = open_after([(:purse, :odile), (:pipe, :tomas)])
  feed(tab, :pipe, :odile)
  expect gauges(tab) == ["100%", "88%", "44%"]
}
