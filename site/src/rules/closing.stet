// What becomes of the leftovers when the café closes.
import ./cafe { Cafe }
import ./cook
import ./moves { Move, makes_perfect, slices_in }

// The day once the pigeon has cleared the rack.
//
// Going home can give a trouble a flavor that no diner would, and the café can open again. Where
// that would beat the cook's way, and so par, the leftovers are served to the pigeon as usual.
pub fn cleared(cafe: Cafe) -> Cafe {
  (at_home, eaten) = (taken_home(cafe), fed_to_pigeon(cafe))
  if at_home == eaten { return at_home }
  is_shortcut = cafe.leftovers().size + slices_to_go(at_home) < slices_to_go(cafe)
  if is_shortcut { eaten } else { at_home }
}

fn slices_to_go(cafe: Cafe) -> Int { slices_in(cook.shortest_way(cafe)) }

fn taken_home(cafe: Cafe) -> Cafe {
  var later = copy cafe
  for trouble in cafe.leftovers() { later.take_home(trouble) }
  later
}

fn fed_to_pigeon(cafe: Cafe) -> Cafe {
  var later = copy cafe
  for trouble in cafe.leftovers() {
    later =
      moves.after(later, :serve(trouble, :town)) else panic("the town has room for every trouble")
  }

  later
}
