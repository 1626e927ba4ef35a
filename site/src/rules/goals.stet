// The ways that the six troubles can be placed on a perfect day. There are only a few.
import ./cafe { Cafe, Place }
import ./flow { Snag }
import ./lives { Life, Part, Shape }
import ./mood
import ./troubles { Trouble }
import ./week { Weekday, is_away }

// It goes by shape, since a flow can't tell two troubles of one shape apart.
pub data Goal { snags: List<Snag> }

pub fn Goal.wants(self, trouble: Trouble, place: Place) -> Bool {
  place is :lodged(part) and @snags.has(Snag { part, shape: trouble.shape })
}

pub fn of_day(weekday: Weekday) -> List<Goal> {
  claim are_all(result, weekday)

  var found: List<List<Snag>> = [[]]
  for index, life in Life.all {
    invariant every cafe: Cafe {
      if cafe.weekday == weekday and cafe.has_no_flaw() {
        any snags in found { are_snags_of(snags, cafe, index) }
      }
    }

    spec earlier = found
    choices = spreads(life).filter(snags => will_do(weekday, life, snags))
    found = joined(found, choices)
    prove every cafe: Cafe {
      if cafe.weekday == weekday and cafe.has_no_flaw() {
        any snags in found { are_snags_of(snags, cafe, index + 1) }
      }
    } by {
      snags_are_a_spread(cafe, life)
      prove choices.has(cafe.snags(life))
      if earlier.first_where(snags => are_snags_of(snags, cafe, index)) is some(snags) {
        one_more_life(snags, cafe, life)
        prove found.has(snags + cafe.snags(life))
      }
    }
  }

  goals = found.filter(snags => has_two_of_each(snags)).map(snags => Goal { snags })
  prove every cafe: Cafe {
    if cafe.weekday == weekday and cafe.has_no_flaw() {
      any goal in goals { goal.is_met_by(cafe) }
    }
  } by {
    if found.first_where(snags => are_snags_of(snags, cafe, 7)) is some(snags) {
      makes_a_goal(snags, cafe)
      prove goals.has(Goal { snags })
    }
  }

  goals
}

// No perfect day is missed.
pub spec fn are_all(goals: [Goal], weekday: Weekday) -> Bool {
  every cafe: Cafe {
    if cafe.weekday == weekday and cafe.has_no_flaw() {
      any goal in goals { goal.is_met_by(cafe) }
    }
  }
}

pub spec fn Goal.is_met_by(self, cafe: Cafe) -> Bool {
  every trouble: Trouble { @wants(trouble, cafe.place_of(trouble)) }
}

// These are just the troubles that the day has in its first few lives.
spec fn are_snags_of(snags: [Snag], cafe: Cafe, life_count: Int) -> Bool {
  opaque

  every snag: Snag {
    snags.has(snag)
      == (Int(snag.part.life()) < life_count and any trouble: Trouble {
        trouble.shape == snag.shape and cafe.place_of(trouble) == :lodged(snag.part)
      })
  }
}

proof fn one_more_life(snags: [Snag], cafe: Cafe, life: Life) {
  require are_snags_of(snags, cafe, Int(life))
  claim are_snags_of(snags + cafe.snags(life), cafe, Int(life) + 1)
}

proof fn makes_a_goal(snags: List<Snag>, cafe: Cafe) {
  require are_snags_of(snags, cafe, 7),
    every trouble: Trouble { cafe.place_of(trouble) is :lodged(_) }
  claim has_two_of_each(snags) and Goal { snags }.is_met_by(cafe)

  has_two(snags, cafe, :jam, :goose)
  has_two(snags, cafe, :pipe, :purse)
  has_two(snags, cafe, :meeting, :carousel)
}

proof fn has_two(snags: [Snag], cafe: Cafe, first: Trouble, second: Trouble) {
  require are_snags_of(snags, cafe, 7), troubles.are_a_pair(first, second)
  require cafe.place_of(first) is :lodged(_), cafe.place_of(second) is :lodged(_)
  claim Part.all.count(part => snags.has(Snag { part, shape: first.shape })) == 2

  if cafe.place_of(first) is :lodged(one) and cafe.place_of(second) is :lodged(other) {
    two_parts(one, other, part => snags.has(Snag { part, shape: first.shape }))
  }
}

proof fn two_parts(one: Part, other: Part, is_counted: fn(Part) -> Bool) {
  require one != other, every part: Part { is_counted(part) == (part == one or part == other) }
  claim Part.all.count(is_counted) == 2
}

fn will_do(weekday: Weekday, life: Life, snags: [Snag]) -> Bool {
  if is_away(weekday, life) { return snags.is_empty() }
  if mood.mood_of(life, snags) != :delighted { return false }
  order = week.order_of(weekday) else return true
  order.end.life != life or order.is_met_by(flow.run(life, snags))
}

fn has_two_of_each(snags: [Snag]) -> Bool {
  Shape.all.all(shape => Part.all.count(part => snags.has(Snag { part, shape })) == 2)
}

// Every way to put troubles on a life's parts.
fn spreads(life: Life) -> List<List<Snag>> {
  claim every snags: List<Snag> {
    if is_spread(snags, life.parts()) { result.has(snags) }
  }

  var found: List<List<Snag>> = [[]]
  parts = life.parts()
  for index, part in parts {
    invariant every snags: List<Snag> {
      if is_spread(snags, parts[..index]) { found.has(snags) }
    }

    spec earlier = found
    found.append(joined(found, part.shapes.map(shape => [Snag { part, shape }])))
    prove every snags: List<Snag> {
      if is_spread(snags, parts[..index + 1]) { found.has(snags) }
    } by {
      spread_ends(snags, parts, index)
      if snags.last() is some(last) and last.part == part {
        prove earlier.has(snags[..snags.size - 1])
        prove snags == snags[..snags.size - 1] + [Snag { part, shape: last.shape }]
      }
    }
  }

  found
}

fn joined(starts: [List<Snag>], ends: [List<Snag>]) -> List<List<Snag>> {
  claim every start in starts {
    every end in ends { result.has(start + end) }
  }

  starts.flat_map(start => ends.map(end => start + end))
}

// Each is on one of these parts that can take it, and they're in the order of Part's table.
spec fn is_spread(snags: [Snag], parts: [Part]) -> Bool {
  (every snag in snags { parts.has(snag.part) and snag.part.takes(snag.shape) })
    and every later in 0..snags.size {
      every earlier in 0..later { Int(snags[earlier].part) < Int(snags[later].part) }
    }
}

proof fn spread_ends(snags: [Snag], parts: [Part], index: Int) {
  require 0 <= index < parts.size, lives.are_in_order(parts), is_spread(snags, parts[..index + 1])
  claim if snags.last() is some(last) and last.part == parts[index] {
    is_spread(snags[..snags.size - 1], parts[..index])
  } else {
    is_spread(snags, parts[..index])
  }
}

proof fn snags_are_a_spread(cafe: Cafe, life: Life) {
  claim is_spread(cafe.snags(life), life.parts())

  lives.filter_keeps_order(life.parts(), part => cafe.trouble_on(part) is not none)
}

// Whether a life can't be delighted while it has any trouble at all.
pub fn is_fussy(life: Life) -> Bool {
  claim if result {
    every snags: List<Snag> {
      if is_spread(snags, life.parts()) and not snags.is_empty() {
        mood.mood_of(life, snags) != :delighted
      }
    }
  }

  spreads(life).all(snags => snags.is_empty() or mood.mood_of(life, snags) != :delighted)
}

// The build tries every way that troubles can be in the town. A proof can't see what a constant was
// made from, so the claims that rely on this have the same call as their condition.
const is_town_fussy: Bool = is_fussy(:town)

claim is_town_fussy

pub proof fn town_wants_no_trouble(cafe: Cafe) {
  claim if is_fussy(:town) and cafe.mood(:town) == :delighted { cafe.snags(:town).is_empty() }

  snags_are_a_spread(cafe, :town)
}
