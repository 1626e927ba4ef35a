import test_tabs { css, open_tab }

with test_tabs

test "a map names its stops and parts" {
  tab = open_tab("/")
  tab.click(css("[data-seat=nell]"))
  expect tab.texts(css(".stop-name")) == [
    "The sea", "The coastguard", "The Marigold", "The moneylender", "A sound hull", "Maggie ashore",
  ]
  expect tab.texts(css(".part-name"))
    == ["the haul", "the forecast", "the interest", "the repairs", "the postcards"]
}

test "the day begins with every trouble in the town, holding up its flow" {
  tab = open_tab("/")
  expect tab.count(css(".map [data-trouble]")) == 6
  expect tab.count(css("[data-part=bridge_street] [data-trouble=jam]")) == 1
  expect tab.count(css("[data-part=bridge_street] .queuer")) == 3
  expect tab.count(css("[data-part=bridge_street] .traveler")) == 0
  expect tab.count(css("[data-part=water_main] .upstream .traveler")) == 2
  expect tab.count(css("[data-part=water_main] .downstream .traveler")) == 1
}

test "the counter shows each mood, and the card shows what gets through" {
  tab = open_tab("/")
  expect tab.texts(css(".seat .mood")) == ["Miserable"] + List<Text>.filled(6, "As ever")
  expect tab.texts(css(".gauge b")) == ["0%", "0%", "0%"]
  tab.click(css("[data-seat=odile]"))
  expect tab.texts(css(".life-card h2")) == ["Odile Marsh"]
  expect tab.texts(css(".gauge .end-name")) == ["Lying awake", "The novel", "The rent"]
  expect tab.texts(css(".gauge small")) == ["wants less", "wants more", "wants more"]
  expect tab.texts(css(".gauge b")) == ["100%", "100%", "100%"]
}
