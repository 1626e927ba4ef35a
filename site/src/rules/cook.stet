// The cook's way to a perfect day, from anywhere.
import ./board { Board }
import ./cafe { Cafe, Refusal }
import ./lives { Life }
import ./search { Landing }
import ./troubles { Trouble }

pub type Move = scrape(Trouble) | serve(Trouble, Life)

pub fn slices_in(moves: [Move]) -> Int { moves.count(move => move is :serve(_, _)) }

// The day after a move, unless it's refused.
pub fn after(cafe: Cafe, move: Move) -> Cafe? {
  var later = copy cafe
  _ = match move {
    :scrape(trouble) => later.scrape(trouble)
    :serve(trouble, life) => later.serve(trouble, life)
  } catch Refusal(_) {
    return none
  }

  later
}

// The search has its own quick rules, so what it finds is played through by the café's.
pub fn shortest_way(cafe: Cafe) -> List<Move> {
  var way = List<Move>(), later = cafe
  for landing in search.fewest_landings(cafe.weekday, Board.of(cafe)) {
    for move in moves_for(later, landing) {
      later = after(later, move) else panic("the café allows every move that the search does")
      way.push(move)
    }
  }

  if not later.is_perfect() { panic("every goal is a perfect day") }
  way
}

fn moves_for(cafe: Cafe, landing: Landing) -> List<Move> {
  Landing { trouble, part } = landing
  var moves = List<Move>()
  if cafe.place_of(trouble) is :lodged(_) { moves.push(:scrape(trouble)) }
  if cafe.trouble_on(part) is some(other) and other != trouble { moves.push(:scrape(other)) }
  moves.push(:serve(trouble, part.life()))
  moves
}
