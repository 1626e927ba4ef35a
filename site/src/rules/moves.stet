// A player's moves, and what a way to a perfect day is.
import ./cafe { Cafe, Refusal }
import ./lives { Life }
import ./troubles { Trouble }

pub type Move = scrape(Trouble) | serve(Trouble, Life)

pub fn slices_in(way: [Move]) -> Int { way.count(move => move is :serve(_, _)) }

// The day after a move, unless it's refused.
pub fn after(cafe: Cafe, move: Move) -> Cafe? {
  var later = copy cafe
  _ = match move {
    :scrape(trouble) => later.scrape(trouble)
    :serve(trouble, life) => later.serve(trouble, life)
  } catch Refusal(_) {
    return none
  }

  later
}

// The day after all of these, unless any is refused.
pub spec fn played(cafe: Cafe, way: [Move]) -> Cafe? {
  last = way.last() else return cafe
  after(try played(cafe, way[..way.size - 1]), last)
}

pub spec fn makes_perfect(way: [Move], cafe: Cafe) -> Bool {
  played(cafe, way) is some(later) and later.has_no_flaw()
}

pub proof fn keeps_the_weekday(cafe: Cafe, way: [Move]) {
  claim if played(cafe, way) is some(later) { later.weekday == cafe.weekday }

  if not way.is_empty() { keeps_the_weekday(cafe, way[..way.size - 1]) }
}
