// A player's moves, and what a way to a perfect day is.
import ./cafe { Cafe, Refusal }
import ./lives { Life }
import ./troubles { Trouble }

pub type Move = scrape(Trouble) | serve(Trouble, Life)

// Only slices count, and scrapes are free.
spec fn cost(way: [Move]) -> Int { way.count(move => move is :serve(_, _)) }

pub fn slices_in(way: [Move]) -> Int {
  claim result == cost(way)

  way.count(move => move is :serve(_, _))
}

// The day after a move, unless it's refused.
pub fn after(cafe: Cafe, move: Move) -> Cafe? {
  var later = copy cafe
  _ = match move {
    :scrape(trouble) => later.scrape(trouble)
    :serve(trouble, life) => later.serve(trouble, life)
  } catch Refusal(_) {
    return none
  }

  later
}

// The day after all of these, unless any is refused.
pub spec fn played(cafe: Cafe, way: [Move]) -> Cafe? {
  last = way.last() else return cafe
  after(try played(cafe, way[..way.size - 1]), last)
}

pub spec fn makes_perfect(way: [Move], cafe: Cafe) -> Bool {
  played(cafe, way) is some(later) and later.has_no_flaw()
}

pub spec fn is_shortest(way: [Move], cafe: Cafe) -> Bool {
  makes_perfect(way, cafe) and every other: List<Move> {
    if makes_perfect(other, cafe) { cost(way) <= cost(other) }
  }
}

// A player makes just the first move and then asks again, so the count has to go down with them.
pub proof fn asking_again_counts_down(
  cafe: Cafe,
  move: Move,
  rest: List<Move>,
  later: Cafe,
  next_way: List<Move>,
) {
  require is_shortest([move] + rest, cafe),
    after(cafe, move) == some(later),
    is_shortest(next_way, later)
  require rest.size < Size.max_items(), next_way.size < Size.max_items()
  claim cost(next_way) == cost(rest)

  first_move_comes_first(cafe, move, rest)
  first_move_comes_first(cafe, move, next_way)
  prove makes_perfect(rest, later) and makes_perfect([move] + next_way, cafe)
  is_no_longer([move] + rest, cafe, [move] + next_way)
}

pub proof fn no_detour_is_shorter(
  cafe: Cafe,
  way: [Move],
  first: List<Move>,
  later: Cafe,
  rest: List<Move>,
) {
  require is_shortest(way, cafe), played(cafe, first) == some(later), makes_perfect(rest, later)
  require first.size + rest.size <= Size.max_items()
  claim cost(way) <= first.size + cost(rest)

  plays_on(cafe, first, later, rest)
  is_no_longer(way, cafe, first + rest)
}

proof fn plays_on(cafe: Cafe, first: [Move], later: Cafe, rest: [Move]) {
  require played(cafe, first) == some(later)
  claim played(cafe, first + rest) == played(later, rest)

  if not rest.is_empty() { plays_on(cafe, first, later, rest[..rest.size - 1]) }
}

proof fn is_no_longer(way: [Move], cafe: Cafe, other: List<Move>) {
  require is_shortest(way, cafe), makes_perfect(other, cafe)
  claim cost(way) <= cost(other)
}

pub proof fn keeps_the_weekday(cafe: Cafe, way: [Move]) {
  claim if played(cafe, way) is some(later) { later.weekday == cafe.weekday }

  if not way.is_empty() { keeps_the_weekday(cafe, way[..way.size - 1]) }
}

proof fn first_move_comes_first(cafe: Cafe, move: Move, rest: [Move]) {
  claim played(cafe, [move] + rest)
    == (if after(cafe, move) is some(later) { played(later, rest) } else { none })

  if not rest.is_empty() { first_move_comes_first(cafe, move, rest[..rest.size - 1]) }
}
