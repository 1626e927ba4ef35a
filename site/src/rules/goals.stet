// The ways that the six troubles can be placed on a perfect day. There are only a few.
import ./cafe { Cafe }
import ./flow { Snag }
import ./lives { Life, Part, Shape }
import ./mood
import ./week { Weekday, is_away }

// It goes by shape, since a flow can't tell two troubles of one shape apart.
pub data Goal { snags: List<Snag> }

pub fn of_day(weekday: Weekday) -> List<Goal> {
  var found: List<List<Snag>> = [[]]
  for life in Life.all {
    choices = spreads(life).filter(snags => will_do(weekday, life, snags))
    found = joined(found, choices)
  }

  found.filter(snags => has_two_of_each(snags)).map(snags => Goal { snags })
}

fn will_do(weekday: Weekday, life: Life, snags: [Snag]) -> Bool {
  if is_away(weekday, life) { return snags.is_empty() }
  if mood.mood_of(life, snags) != :delighted { return false }
  order = week.order_of(weekday) else return true
  order.end.life != life or order.is_met_by(flow.run(life, snags))
}

fn has_two_of_each(snags: [Snag]) -> Bool {
  Shape.all.all(shape => Part.all.count(part => snags.has(Snag { part, shape })) == 2)
}

// Every way to put troubles on a life's parts.
fn spreads(life: Life) -> List<List<Snag>> {
  claim every snags: List<Snag> {
    if is_spread(snags, life.parts()) { result.has(snags) }
  }

  var found: List<List<Snag>> = [[]]
  parts = life.parts()
  for index, part in parts {
    invariant every snags: List<Snag> {
      if is_spread(snags, parts[..index]) { found.has(snags) }
    }

    spec earlier = found
    found.append(joined(found, part.shapes.map(shape => [Snag { part, shape }])))
    prove every snags: List<Snag> {
      if is_spread(snags, parts[..index + 1]) { found.has(snags) }
    } by {
      spread_ends(snags, parts, index)
      if snags.last() is some(last) and last.part == part {
        prove earlier.has(snags[..snags.size - 1])
        prove snags == snags[..snags.size - 1] + [Snag { part, shape: last.shape }]
      }
    }
  }

  found
}

fn joined(starts: [List<Snag>], ends: [List<Snag>]) -> List<List<Snag>> {
  claim every start in starts {
    every end in ends { result.has(start + end) }
  }

  starts.flat_map(start => ends.map(end => start + end))
}

// Each is on one of these parts that can take it, and they're in the order of Part's table.
spec fn is_spread(snags: [Snag], parts: [Part]) -> Bool {
  (every snag in snags { parts.has(snag.part) and snag.part.takes(snag.shape) })
    and every later in 0..snags.size {
      every earlier in 0..later { Int(snags[earlier].part) < Int(snags[later].part) }
    }
}

proof fn spread_ends(snags: [Snag], parts: [Part], index: Int) {
  require 0 <= index < parts.size, lives.are_in_order(parts), is_spread(snags, parts[..index + 1])
  claim if snags.last() is some(last) and last.part == parts[index] {
    is_spread(snags[..snags.size - 1], parts[..index])
  } else {
    is_spread(snags, parts[..index])
  }
}

proof fn snags_are_a_spread(cafe: Cafe, life: Life) {
  claim is_spread(cafe.snags(life), life.parts())

  lives.filter_keeps_order(life.parts(), part => cafe.trouble_on(part) is not none)
}

// Whether a life can't be delighted while it has any trouble at all.
pub fn is_fussy(life: Life) -> Bool {
  claim if result {
    every snags: List<Snag> {
      if is_spread(snags, life.parts()) and not snags.is_empty() {
        mood.mood_of(life, snags) != :delighted
      }
    }
  }

  spreads(life).all(snags => snags.is_empty() or mood.mood_of(life, snags) != :delighted)
}

// The build tries every way that troubles can be in the town. A proof can't see what a constant was
// made from, so the claims that rely on this have the same call as their condition.
const is_town_fussy: Bool = is_fussy(:town)

claim is_town_fussy

pub proof fn town_wants_no_trouble(cafe: Cafe) {
  claim if is_fussy(:town) and cafe.mood(:town) == :delighted { cafe.snags(:town).is_empty() }

  snags_are_a_spread(cafe, :town)
}
