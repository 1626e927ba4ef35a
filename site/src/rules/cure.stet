// The rule for "Hint": the least that it would take to delight someone, as their life is now.
import ./cafe { Cafe }
import ./flow { Snag }
import ./lives { Life, Part }
import ./mood
import ./troubles { Trouble }
import ./week { Order, is_away }

part cure_laws

pub type Hint =
  | town_needs_nothing
  | town_wants_no_trouble
  | delighted(unmet_order: Order?)
  | just_scrape(scrapes: List<Trouble>)
  | by_flavor(scrapes: List<Trouble>, remedies: List<Snag>)
  | by_size(scrapes: List<Trouble>, remedies: List<Snag>)

pub fn hint(cafe: Cafe, life: Life) -> Hint {
  spec is_delighted = cafe.mood(life) == :delighted
  claim (result is :town_needs_nothing) == (life == :town and is_delighted)
  claim (result is :town_wants_no_trouble) == (life == :town and not is_delighted)
  claim (result is :delighted(_)) == (life != :town and is_delighted)

  // The scrapes are those of the least cure, and a slice is only asked for if they aren't enough.
  claim if result is :just_scrape(scrapes) { find(cafe, life) == Cure { scrapes } }
  claim if result is :by_flavor(scrapes, _) | :by_size(scrapes, _) {
    find(cafe, life) == Cure { scrapes, remedies: remedies_after(cafe, life, scrapes) }
  }

  // It goes by flavor if any remedy can be made so, and then it names just those that can.
  claim if result is :by_flavor(scrapes, named) {
    not named.is_empty() and every remedy: Snag {
      named.has(remedy)
        == (remedies_after(cafe, life, scrapes).has(remedy) and can_be_made(cafe, remedy))
    }
  }

  claim if result is :by_size(scrapes, named) {
    not named.is_empty()
      and named == remedies_after(cafe, life, scrapes)
      and every remedy in named { not can_be_made(cafe, remedy) }
  }

  // A delighted customer may have to eat more, so only the town is ever to be left alone.
  if cafe.mood(life) == :delighted {
    if life == :town { return :town_needs_nothing }
    order = cafe.unmet_order() else return :delighted(none)
    return :delighted(if order.end.life == life { order } else { none })
  }

  if life == :town { return :town_wants_no_trouble }
  Cure { scrapes, remedies } = find(cafe, life)
  if remedies.is_empty() { return :just_scrape(scrapes) }
  offers = remedies.filter(remedy => can_be_made(cafe, remedy))
  if offers.is_empty() { :by_size(scrapes, remedies) } else { :by_flavor(scrapes, offers) }
}

// Whether a slice of the remedy's shape, and of its part's own flavor, can be made today.
fn can_be_made(cafe: Cafe, remedy: Snag) -> Bool {
  spec is_on_toast = any trouble: Trouble {
    trouble.shape == remedy.shape and cafe.place_of(trouble) == :toast(remedy.part.flavor)
  }

  spec has_source = any part: Part {
    part != remedy.part
      and part.flavor == remedy.part.flavor
      and part.takes(remedy.shape)
      and (part.life() == :town or not is_away(cafe.weekday, part.life()))
  }

  claim result == (is_on_toast or has_source)

  (shape, flavor) = (remedy.shape, remedy.part.flavor)
  if Trouble.all.any(it => it.shape == shape and cafe.place_of(it) == :toast(flavor)) {
    return true
  }

  Part.all.any(it => {
    it != remedy.part
      and it.flavor == flavor
      and it.takes(shape)
      and not is_away(cafe.weekday, it.life())
  })
}

// The troubles to scrape off, and then a choice of remedies, unless scraping is enough.
pub data Cure { scrapes: List<Trouble>, remedies: List<Snag> = [] }

// Scraping alone comes first, even where a slice would take fewer scrapes.
pub fn find(cafe: Cafe, life: Life) -> Cure {
  // It only names troubles that are there, and doing what it says is enough.
  claim every trouble in result.scrapes { cafe.is_in(trouble, life) }
  claim if result.remedies.is_empty() {
    is_enough(cafe, life, result.scrapes)
  } else {
    result.remedies == remedies_after(cafe, life, result.scrapes)
  }

  // No other choice of scrapes would do better.
  claim every other: List<Trouble> {
    is_no_longer = result.scrapes.size <= among(cafe.troubles_in(life), other).size
    (if is_enough(cafe, life, other) { result.remedies.is_empty() and is_no_longer })
      and (if not result.remedies.is_empty() and not remedies_after(cafe, life, other).is_empty() {
        is_no_longer
      })
  } by {
    only_those_present_count(cafe, life, other)
  }

  choices = subsets(cafe.troubles_in(life)).sorted_by(scrapes => scrapes.size)
  prove every other: List<Trouble> {
    any choice in choices { choice == among(cafe.troubles_in(life), other) }
  }

  for scrapes in choices {
    if is_enough(cafe, life, scrapes) { return Cure { scrapes } }
  }

  for scrapes in choices {
    remedies = remedies_after(cafe, life, scrapes)
    if not remedies.is_empty() { return Cure { scrapes, remedies } }
  }

  // One of the choices was to scrape everything off.
  spec everything = among(cafe.troubles_in(life), cafe.troubles_in(life))
  prove any choice in choices { choice == everything }
  proof scraping_all_spares_none(cafe, life)
  prove mood.mood_of(life, []) != :delighted
  prove mood.remedies(life, []).is_empty()
  give_up(life)
}

// Only a life that can't be cured could get here, and the build checks that there's none.
fn give_up(life: Life) -> never {
  proved require not is_curable(life)

  panic("a life with no trouble is delighted, or has a remedy")
}

fn is_curable(life: Life) -> Bool {
  mood.mood_of(life, []) == :delighted or not mood.remedies(life, []).is_empty()
}

const is_every_life_curable: Bool = Life.all.all(is_curable)

claim is_every_life_curable

fn is_enough(cafe: Cafe, life: Life, scrapes: [Trouble]) -> Bool {
  spec later = flow.run(life, snags_left(cafe, life, scrapes))
  claim result == mood.is_earned(:delighted, life, flow.usual(life), later)

  mood.mood_of(life, snags_left(cafe, life, scrapes)) == :delighted
}

fn remedies_after(cafe: Cafe, life: Life, scrapes: [Trouble]) -> List<Snag> {
  claim every extra: Snag {
    result.has(extra) == mood.is_remedy(extra, life, snags_left(cafe, life, scrapes))
  }

  mood.remedies(life, snags_left(cafe, life, scrapes))
}

fn snags_left(cafe: Cafe, life: Life, scrapes: [Trouble]) -> List<Snag> {
  claim result == cafe.snags(life).filter(snag => is_spared(cafe, snag, scrapes))

  snags = cafe.snags(life)
  prove every snag in snags {
    is_spared(cafe, snag, scrapes) == scrapes.all(it => cafe.place_of(it) != :lodged(snag.part))
  }

  snags.filter(snag => scrapes.all(it => cafe.place_of(it) != :lodged(snag.part)))
}

fn subsets(troubles: [Trouble]) -> List<List<Trouble>> {
  claim every subset in result {
    every trouble in subset { troubles.has(trouble) }
  }

  claim every chosen: List<Trouble> {
    any subset in result { subset == among(troubles, chosen) }
  }

  var found: List<List<Trouble>> = [[]]
  for trouble in troubles { found.append(found.map(subset => subset + [trouble])) }
  found
}
