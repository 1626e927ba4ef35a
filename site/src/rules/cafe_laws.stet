// What's proved of the café across its moves, and how. None of this is built into the page.
part of cafe

// Whatever else is in a life, the part that a trouble is scraped off runs freely again.
pub proof fn scraping_frees_the_part(cafe: Cafe, trouble: Trouble, part: Part) {
  require cafe.place_of(trouble) == :lodged(part), not cafe.is_rack_full()
  claim if scraped(cafe, trouble).flow(part.life()) returns later { later.runs_freely(part) }
}

// Serving a slice and scraping it off again brings back the very same flow, in every life.
pub proof fn scraping_restores_the_flow(cafe: Cafe, trouble: Trouble, diner: Life, life: Life) {
  claim if cafe.flow(life) returns before
      and served_and_scraped(cafe, trouble, diner).flow(life) returns after {
    identical(after, before)
  }

  later = served_and_scraped(cafe, trouble, diner)
  prove every part: Part { later.trouble_on(part) == cafe.trouble_on(part) } by {
    scraping_undoes_serving(cafe, trouble, diner, part)
  }

  flow_has_no_memory(later, cafe, life)
}

// Two days with the same troubles in a life have the same flow there, whatever led up to them.
pub proof fn flow_has_no_memory(one: Cafe, other: Cafe, life: Life) {
  require every part: Part {
    part.life() != life or one.trouble_on(part) == other.trouble_on(part)
  }

  claim if one.flow(life) returns first and other.flow(life) returns second {
    identical(first, second)
  }

  filter_same(
    life.parts(),
    it => one.trouble_on(it) is not none,
    it => other.trouble_on(it) is not none,
  )
  prove one.snags(life) == other.snags(life)
}

// Serving a slice and scraping it off again leaves every part as it was.
pub proof fn scraping_undoes_serving(cafe: Cafe, trouble: Trouble, life: Life, part: Part) {
  claim served_and_scraped(cafe, trouble, life).trouble_on(part) == cafe.trouble_on(part)

  later = served_and_scraped(cafe, trouble, life)
  prove every other: Trouble {
    (later.place_of(other) == :lodged(part)) == (cafe.place_of(other) == :lodged(part))
  }
}

fn scraped(cafe: Cafe, trouble: Trouble) -> Cafe {
  var later = cafe
  _ = later.scrape(trouble) catch _ { return later }
  later
}

fn served_and_scraped(cafe: Cafe, trouble: Trouble, life: Life) -> Cafe {
  var later = cafe
  _ = later.serve(trouble, life) catch _ { return later }
  _ = later.scrape(trouble) catch _ { return later }
  later
}

// The café is never stuck with a slice, since the pigeon can always take it back to the town.
pub proof fn town_has_room(cafe: Cafe, trouble: Trouble) {
  claim if cafe.place_of(trouble) is :toast(_) {
    any part: Part { part.life() == :town and cafe.has_room(trouble, part) }
  }
}
