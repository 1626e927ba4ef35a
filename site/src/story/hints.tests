import ../rules/cafe { Place, Refusal, spare_troubles }
import ../rules/cure { Cure }
import ../rules/mood
import ../rules/troubles { Slice }
import ../rules/week { Weekday }

// What a player takes from a hint: the troubles to scrape off, and then the slices to choose from.
data Reading { scrapes: List<Trouble>, offers: List<(Snag, Flavor)> }

fn read_hint(words: Str, life: Life) -> Reading {
  offers = mood.possible_snags(life).filter_map(snag => {
    rest = try words.cut_text("{snag.shape.with_article} on {snag.part.label}").1
    taste = try rest.cut_text("tastes of ").1
    (snag, try Flavor.all.first_where(flavor => taste.starts_with(flavor.name)))
  })

  Reading { scrapes: Trouble.all.filter(trouble => words.contains(trouble.label)), offers }
}

// The pigeon eats what's scraped off, which keeps the rack from filling.
fn after_scraping(cafe: Cafe, troubles: [Trouble]) -> Cafe {
  var later = cafe
  for trouble in troubles {
    _ = later.scrape(trouble)
    _ = later.serve(trouble, :town)
  }

  later
}

// Serves a slice, and returns where it landed if that delights the diner.
fn delight(day: Cafe, slice: Slice, life: Life) -> Snag? {
  var later = cafe.with_slice(day, slice)
  part = later.serve(slice.trouble, life) catch Refusal(_) { return none }
  if later.mood(life) == :delighted { Snag { part, shape: slice.trouble.shape } } else { none }
}

fn delights_on_offer(cafe: Cafe, life: Life) -> List<Snag> {
  spare_troubles(cafe, life).flat_map(trouble => {
    Flavor.all.filter_map(flavor => delight(cafe, Slice { trouble, flavor }, life))
  })
}

test "whatever troubles a customer has, doing what the cook says delights them" {
  for life in lives.customers() {
    for day in cafe.all_days(life) {
      Reading { scrapes, offers } = read_hint(for_life(day, life), life)
      expect scrapes.all(trouble => day.troubles_in(life).has(trouble))
      scraped_day = after_scraping(day, scrapes)
      if offers.is_empty() { expect scraped_day.mood(life) == :delighted }
      for (snag, flavor) in offers {
        spares = spare_troubles(scraped_day, life).filter(trouble => trouble.shape == snag.shape)
        expect not spares.is_empty()
        for trouble in spares {
          expect delight(scraped_day, Slice { trouble, flavor }, life) == snag
        }
      }
    }
  }
}

// The fewest scrapes that lead to a day that's good enough, if any do.
fn fewest_scrapes(cafe: Cafe, troubles: [Trouble], is_enough: fn(Cafe) -> Bool) -> Int? {
  if is_enough(cafe) { return 0 }
  var counts = List<Int>()
  for index, trouble in troubles {
    later = after_scraping(cafe, [trouble])
    if fewest_scrapes(later, troubles[index + 1..], is_enough) is some(count) {
      counts.push(count + 1)
    }
  }

  counts.min()
}

test "the cook asks for as little as will do, and leaves out no slice that would" {
  for life in lives.customers() {
    for day in cafe.all_days(life) {
      Reading { scrapes, offers } = read_hint(for_life(day, life), life)
      troubles = day.troubles_in(life)
      if fewest_scrapes(day, troubles, later => later.mood(life) == :delighted) is some(count) {
        expect scrapes.size == count and offers.is_empty()
        continue
      }

      expect fewest_scrapes(day, troubles, later => not delights_on_offer(later, life).is_empty())
        == scrapes.size
      for snag in delights_on_offer(after_scraping(day, scrapes), life) {
        expect offers.has((snag, snag.part.flavor))
      }
    }
  }
}

// Whether four meals from the morning can leave a slice on toast for this offer. It plays them by
// the café's own rules, and doesn't count a slice that has been on the offer's part already.
fn can_come_by(offer: Snag, weekday: Weekday) -> Bool {
  var days: List<Cafe> = [Cafe(weekday: weekday)], tried = Set<List<Place>>()
  for _ in 0..4 {
    for day in replace(edit days, []) {
      for trouble in Trouble.all {
        for life in weekday.diners() {
          var later = day
          _ = later.scrape(trouble)
          part = later.serve(trouble, life) catch Refusal(_) { continue }
          if part == offer.part { continue }
          if trouble.shape == offer.shape and part.flavor == offer.part.flavor { return true }
          if tried.add(Trouble.all.map(it => later.place_of(it))) { days.push(later) }
        }
      }
    }
  }

  false
}

// One day for each way that troubles can be in a life, and one for each slice that can be on toast.
fn days_to_hint_at(life: Life, weekday: Weekday) -> List<Cafe> {
  days = cafe.all_days(life, weekday: weekday)
  Map.of(days, day => (day.snags(life), copy day)).values() + Trouble.all.flat_map(trouble => {
    Flavor.all.map(flavor => cafe.with_slice(days[0], Slice { trouble, flavor }))
  })
}

test "on every day, a hint asks for just those slices that would do and that a player can come by" {
  set_time_limit(4m)
  weekday = each(Weekday.all)
  for life in weekday.diners().filter(it => it != :town) {
    var is_within_reach = Map<Snag, Bool>()
    for day in days_to_hint_at(life, weekday) {
      Cure { scrapes, remedies } = cure.find(day, life)
      for snag in remedies {
        if not is_within_reach.has(snag) { is_within_reach[snag] = can_come_by(snag, weekday) }
      }

      expected = remedies.filter(snag => {
        is_within_reach.get(snag) == true
          or day.slices().any(it => (it.trouble.shape, it.flavor) == (snag.shape, snag.part.flavor))
      })

      words = for_life(day, life)
      reading = read_hint(words, life)
      expect reading.offers == expected.map(snag => (snag, snag.part.flavor))
      expect reading.scrapes == Trouble.all.filter(it => scrapes.has(it))
      expect words.contains("by size") == (expected.is_empty() and not remedies.is_empty())
      for snag in remedies {
        expect words.contains("{snag.shape.with_article} on {snag.part.label}")
          == (expected.has(snag) or expected.is_empty())
      }
    }
  }
}

test "the cook knows exactly who's delighted, and never says to leave a customer alone" {
  for life in Life.all {
    for day in cafe.all_days(life) {
      words = for_life(day, life)
      is_delighted = day.mood(life) == :delighted
      expect (words == "The cook says: {life.title} is delighted already.")
        == (life != :town and is_delighted)
      expect words.contains("needs nothing") == (life == :town and is_delighted)
      expect words.contains("alone") == (life == :town and is_delighted)
      expect words.contains("the town wants no trouble") == (life == :town and not is_delighted)
    }
  }
}
