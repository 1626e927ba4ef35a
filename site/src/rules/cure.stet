// Works out the least that it would take to delight a customer, as their life is now.
import ./cafe { Cafe }
import ./flow { Snag }
import ./lives { Life }
import ./mood
import ./troubles { Trouble }

// The troubles to scrape off, and then a choice of remedies, unless scraping is enough.
pub data Cure { scrapes: List<Trouble>, remedies: List<Snag> = [] }

// Scraping alone comes first, even where a slice would take fewer scrapes.
pub fn find(cafe: Cafe, life: Life) -> Cure {
  choices = subsets(cafe.troubles_in(life)).sorted_by(scrapes => scrapes.size)
  for scrapes in choices {
    if mood.mood_of(life, snags_left(cafe, life, scrapes)) == :delighted { return Cure { scrapes } }
  }

  for scrapes in choices {
    remedies = mood.remedies(life, snags_left(cafe, life, scrapes))
    if not remedies.is_empty() { return Cure { scrapes, remedies } }
  }

  panic("a life with no trouble is delighted, or has a remedy")
}

fn snags_left(cafe: Cafe, life: Life, scrapes: [Trouble]) -> List<Snag> {
  cafe.snags(life).filter(snag => scrapes.all(it => cafe.place_of(it) != :lodged(snag.part)))
}

fn subsets(troubles: [Trouble]) -> List<List<Trouble>> {
  var found: List<List<Trouble>> = [[]]
  for trouble in troubles { found.append(found.map(subset => subset + [trouble])) }
  found
}
