// A number of slices that a goal is sure to need, which lets the cook pass over most ways.
//
// It adds up what the two troubles of each shape would need on their own, if troubles of the other
// shapes were always just where they were wanted.
import ./board { Board, Menu, Route, fits, flavor_at, making_way }
import ./cafe { Place }
import ./goals { Goal }
import ./lives { Flavor, Part }
import ./troubles { Trouble }

part estimate_laws

pub type Estimate { blockages: Pair, leaks: Pair, circles: Pair }

pub fn Estimate.new(menu: Menu, goal: Goal) -> Estimate {
  claim result.is_settled(menu, goal)

  Estimate {
    blockages: Pair(menu, goal, :jam, :goose),
    leaks: Pair(menu, goal, :pipe, :purse),
    circles: Pair(menu, goal, :meeting, :carousel),
  }
}

pub fn Estimate.at(self, board: Board) -> Int {
  @blockages.at(board) + @leaks.at(board) + @circles.at(board)
}

// Two troubles of one shape, and the slices that they need from each two places.
type Pair { first: Trouble, second: Trouble, slices: [[u8; place_count]; place_count] }

const place_count = Part.all.size + Flavor.all.size

// This stands for a number that isn't known yet.
const far: u8 = 99

fn index_of(place: Place) -> Int {
  match place {
    :lodged(part) => Int(part)
    :toast(flavor) => Part.all.size + Int(flavor)
  }
}

// It lowers each figure to what one more move would give, until none can be lowered.
fn Pair.new(menu: Menu, goal: Goal, first: Trouble, second: Trouble) -> Pair {
  proved require first.shape == second.shape
  claim result.first == first and result.second == second and result.is_settled(menu, goal)

  places = places_for(first)
  var pair = Pair { first, second, slices: [[far; place_count]; place_count] }
  while not pair.check(menu, goal, places) {
    for one in places {
      for other in places {
        fewest = min(pair.from(one, other), pair.fewest(menu, goal, one, other))
        pair.slices[index_of(one)][index_of(other)] = u8(fewest)
      }
    }
  }

  pair
}

fn places_for(trouble: Trouble) -> List<Place> {
  claim every place: Place { result.has(place) == fits(trouble, place) }

  Part.all.filter(part => part.takes(trouble.shape)).map(part => Place.lodged(part))
    + Flavor.all.map(flavor => Place.toast(flavor))
}

// Whether no figure is more than one move from it would give.
fn Pair.check(self, menu: Menu, goal: Goal, places: [Place]) -> Bool {
  claim if result {
    every one in places {
      every other in places { @is_no_more(menu, goal, one, other, @from(one, other)) }
    }
  }

  for at, one in places {
    invariant every done in places[..at] {
      every other in places { @is_no_more(menu, goal, done, other, @from(done, other)) }
    }

    for other in places {
      if @from(one, other) > @fewest(menu, goal, one, other) { return false }
    }
  }

  true
}

fn Pair.from(self, one: Place, other: Place) -> Int { @slices[index_of(one)][index_of(other)] }

fn Pair.at(self, board: Board) -> Int { @from(board.place_of(@first), board.place_of(@second)) }

// The fewest slices from these places, going by what's known of those that are one move on.
fn Pair.fewest(self, menu: Menu, goal: Goal, one: Place, other: Place) -> Int {
  claim @is_no_more(menu, goal, one, other, result)

  if goal.wants(@first, one) and goal.wants(@second, other) { return 0 }
  var fewest = min(@from(:toast(flavor_at(one)), other), @from(one, :toast(flavor_at(other))))
  for route in menu.routes_from(@first, one) {
    if may_be_taken(route.rivals, other) {
      fewest = min(fewest, 1 + @from(:lodged(route.part), making_way(other, route.part)))
    }
  }

  for route in menu.routes_from(@second, other) {
    if may_be_taken(route.rivals, one) {
      fewest = min(fewest, 1 + @from(making_way(one, route.part), :lodged(route.part)))
    }
  }

  fewest
}

// Each has the other trouble of the pair on it, or could have one of another shape.
fn may_be_taken(parts: [Part], partner: Place) -> Bool {
  parts.all(part => partner == :lodged(part) or part.shapes.size > 1)
}
