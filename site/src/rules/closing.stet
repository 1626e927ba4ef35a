// What becomes of the leftovers when the café closes.
import ./cafe { Cafe }
import ./cook
import ./moves { Move, makes_perfect, slices_in }
import ./troubles { Trouble }
import ./week

// The day once the pigeon has cleared the rack.
//
// Going home can give a trouble a flavor that no diner would, and the café can open again. Where
// that would beat the cook's way, and so par, the leftovers are served to the pigeon as usual.
pub fn cleared(cafe: Cafe) -> Cafe {
  claim is_cleared(result, cafe)
  claim if not cafe.has_leftovers() { result == cafe }

  claim are_home(result, cafe) or is_shortcut(sent_homeward(cafe), cafe)
  claim is_fair(result, cafe)

  (homeward, eaten) = (sent_homeward(cafe), fed_to_pigeon(cafe))
  if homeward == eaten { return homeward }
  (from_here, from_there) = (cook.shortest_way(cafe), cook.shortest_way(homeward))
  if cafe.leftovers().size + slices_in(from_there) < slices_in(from_here) {
    eaten
  } else {
    homeward
  }
}

// Just the leftovers have moved, all of them to the town, and each has counted as a slice.
pub spec fn is_cleared(later: Cafe, cafe: Cafe) -> Bool {
  (every trouble: Trouble {
    if cafe.place_of(trouble) is :toast(_) {
      later.is_in(trouble, :town)
    } else {
      later.place_of(trouble) == cafe.place_of(trouble)
    }
  })
    and later.servings == min(cafe.servings + cafe.leftovers().size, 1_000_000)
    and later.weekday == cafe.weekday
}

// Each leftover is where it is on Monday morning, if that part was free.
pub spec fn are_home(later: Cafe, cafe: Cafe) -> Bool {
  every trouble: Trouble {
    if cafe.place_of(trouble) is :toast(_) and cafe.trouble_on(trouble.home) is none {
      later.place_of(trouble) == :lodged(week.start_of(:monday, trouble))
    }
  }
}

// Counting the leftovers, no way on from the later day takes fewer slices than the cook's from the
// earlier. The bound on its size only leaves a list room for three more moves.
pub spec fn is_fair(later: Cafe, cafe: Cafe) -> Bool {
  every cooks: List<Move> {
    every way: List<Move> {
      if moves.is_shortest(cooks, cafe)
          and makes_perfect(way, later)
          and way.size <= Size.max_items() - 3 {
        slices_in(cooks) <= cafe.leftovers().size + slices_in(way)
      }
    }
  }
}

// Counting the leftovers, some way on from the later day beats every way from the earlier.
pub spec fn is_shortcut(later: Cafe, cafe: Cafe) -> Bool {
  any way: List<Move> {
    makes_perfect(way, later) and every other: List<Move> {
      if makes_perfect(other, cafe) { cafe.leftovers().size + slices_in(way) < slices_in(other) }
    }
  }
}

// The day once each leftover has been sent homeward, though one may only get next door.
fn sent_homeward(cafe: Cafe) -> Cafe {
  claim is_cleared(result, cafe) and are_home(result, cafe)

  var later = copy cafe
  leftovers = cafe.leftovers()
  for at, trouble in leftovers {
    invariant has_cleared(leftovers[..at], later, cafe)
    invariant every done in leftovers[..at] {
      if cafe.trouble_on(done.home) is none { later.place_of(done) == :lodged(done.home) }
    }

    invariant every waiting in leftovers[at..] {
      if cafe.trouble_on(waiting.home) is none { later.trouble_on(waiting.home) is none }
    }

    spec before = later
    later.send_homeward(trouble)
    prove every waiting in leftovers[at + 1..] {
      later.place_of(trouble) != :lodged(waiting.home)
    } by {
      spares_other_homes(before, trouble, later, waiting)
    }
  }

  later
}

// A leftover only goes next door if the other trouble of its shape is on its home, and so isn't
// waiting.
proof fn spares_other_homes(cafe: Cafe, trouble: Trouble, later: Cafe, waiting: Trouble) {
  require waiting != trouble,
    cafe.place_of(trouble) is :toast(_),
    cafe.place_of(waiting) is :toast(_)
  require later.place_of(trouble) == :lodged(trouble.home)
    or cafe.trouble_on(trouble.home) is not none
  claim later.place_of(trouble) != :lodged(waiting.home)
}

// The day once each leftover has been served to the pigeon.
fn fed_to_pigeon(cafe: Cafe) -> Cafe {
  claim is_cleared(result, cafe) and is_fair(result, cafe)

  var later = copy cafe
  leftovers = cafe.leftovers()
  servings = leftovers.map(trouble => Move.serve(trouble, :town))
  for at, serving in servings {
    invariant has_cleared(leftovers[..at], later, cafe)
    invariant moves.played(cafe, servings[..at]) == some(later)

    later = moves.after(later, serving) else panic("the town has room for every trouble")
  }

  proof moves_are_fair(cafe, servings, later)
  later
}

spec fn has_cleared(done: [Trouble], later: Cafe, cafe: Cafe) -> Bool {
  (every trouble: Trouble {
    if done.has(trouble) {
      later.is_in(trouble, :town)
    } else {
      later.place_of(trouble) == cafe.place_of(trouble)
    }
  })
    and later.servings == min(cafe.servings + done.size, 1_000_000)
    and later.weekday == cafe.weekday
}

// A player could have made these moves, so the cook has allowed for them.
proof fn moves_are_fair(cafe: Cafe, first: List<Move>, later: Cafe) {
  require moves.played(cafe, first) == some(later), first.size <= cafe.leftovers().size <= 3
  claim is_fair(later, cafe)

  prove every cooks: List<Move> {
    every way: List<Move> {
      if moves.is_shortest(cooks, cafe)
          and makes_perfect(way, later)
          and way.size <= Size.max_items() - 3 {
        slices_in(cooks) <= first.size + slices_in(way)
      }
    }
  } by {
    moves.no_detour_is_shorter(cafe, cooks, first, later, way)
  }
}
