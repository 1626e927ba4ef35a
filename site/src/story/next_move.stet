// What "What next?" says. The cook finds the way.
import ../rules/cafe { Cafe }
import ../rules/cook
import ../rules/moves { Move }

pub fn what_next(cafe: Cafe) -> Text {
  way = cook.shortest_way(cafe)
  move = way.first() else return "The cook says: it’s a perfect day already."
  slices = moves.slices_in(way).with_noun("slice", "slices")
  "The cook says: {instruction(cafe, move)}. {slices} to go."
}

fn instruction(cafe: Cafe, move: Move) -> Text {
  match move {
    :serve(trouble, life) => "serve {trouble.label} to {life.diner}"
    :scrape(trouble) => {
      :lodged(part) = cafe.place_of(trouble) else panic("the cook's moves are never refused")
      "scrape {trouble.label} off {part.label}"
    }
  }
}
