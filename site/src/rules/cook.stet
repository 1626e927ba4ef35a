// The cook's way to a perfect day, from anywhere.
import ./board { Board }
import ./cafe { Cafe }
import ./moves { Move, after, makes_perfect, played, slices_in }
import ./search { Landing }

// The search has its own quick rules, so what it finds is played through by the café's.
pub fn shortest_way(cafe: Cafe) -> List<Move> {
  claim moves.is_shortest(result, cafe)
  claim result.is_empty() == cafe.has_no_flaw()

  var way = List<Move>(), later = cafe
  for index, landing in search.fewest_landings(cafe.weekday, Board.of(cafe)) {
    invariant played(cafe, way) == some(later) and slices_in(way) == index
    invariant index > 0 or way.is_empty()

    steps = moves_for(later, landing)
    for at, move in steps {
      invariant played(cafe, way) == some(later)
        and slices_in(way) == index + slices_in(steps[..at])

      later = after(later, move) else panic("the café allows every move that the search does")
      way.push(move)
    }
  }

  prove makes_perfect([], cafe) == cafe.has_no_flaw()
  if not later.is_perfect() { panic("every goal is a perfect day") }
  way
}

fn moves_for(cafe: Cafe, landing: Landing) -> List<Move> {
  claim slices_in(result) == 1

  Landing { trouble, part } = landing
  var steps = List<Move>()
  if cafe.place_of(trouble) is :lodged(_) { steps.push(:scrape(trouble)) }
  if cafe.trouble_on(part) is some(other) and other != trouble { steps.push(:scrape(other)) }
  steps.push(:serve(trouble, part.life()))
  steps
}
