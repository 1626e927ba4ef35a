// Why no perfect day is missed. None of this is built into the page.
part of goals

// No perfect day is missed.
pub spec fn are_all(goals: [Goal], weekday: Weekday) -> Bool {
  every cafe: Cafe {
    if cafe.weekday == weekday and cafe.has_no_flaw() {
      any goal in goals { goal.is_met_by(cafe) }
    }
  }
}

pub spec fn Goal.is_met_by(self, cafe: Cafe) -> Bool {
  every trouble: Trouble { @wants(trouble, cafe.place_of(trouble)) }
}

// These are just the troubles that the day has in its first few lives.
spec fn are_snags_of(snags: [Snag], cafe: Cafe, life_count: Int) -> Bool {
  opaque

  every snag: Snag {
    snags.has(snag)
      == (Int(snag.part.life()) < life_count and any trouble: Trouble {
        trouble.shape == snag.shape and cafe.place_of(trouble) == :lodged(snag.part)
      })
  }
}

// Whatever a perfect day has in its first few lives is among those found.
spec fn covers(found: [List<Snag>], weekday: Weekday, life_count: Int) -> Bool {
  every cafe: Cafe {
    if cafe.weekday == weekday and cafe.has_no_flaw() {
      any snags in found { are_snags_of(snags, cafe, life_count) }
    }
  }
}

proof fn covers_one_more(
  earlier: [List<Snag>],
  choices: [List<Snag>],
  found: [List<Snag>],
  weekday: Weekday,
  life: Life,
) {
  require covers(earlier, weekday, Int(life))
  require every snags: List<Snag> {
    if spreads.is_spread(snags, life.parts()) and will_do(weekday, life, snags) {
      choices.has(snags)
    }
  }

  require every start in earlier {
    every end in choices { found.has(start + end) }
  }

  claim covers(found, weekday, Int(life) + 1)

  prove every cafe: Cafe {
    if cafe.weekday == weekday and cafe.has_no_flaw() {
      any snags in found { are_snags_of(snags, cafe, Int(life) + 1) }
    }
  } by {
    spreads.snags_are_a_spread(cafe, life)
    prove choices.has(cafe.snags(life))
    if earlier.first_where(snags => are_snags_of(snags, cafe, Int(life))) is some(snags) {
      one_more_life(snags, cafe, life)
      prove found.has(snags + cafe.snags(life))
    }
  }
}

proof fn none_is_dropped(found: [List<Snag>], goals: [Goal], weekday: Weekday) {
  require covers(found, weekday, 7)
  require every snags in found {
    if has_two_of_each(snags) { goals.has(Goal { snags }) }
  }

  claim are_all(goals, weekday)

  prove every cafe: Cafe {
    if cafe.weekday == weekday and cafe.has_no_flaw() {
      any goal in goals { goal.is_met_by(cafe) }
    }
  } by {
    if found.first_where(snags => are_snags_of(snags, cafe, 7)) is some(snags) {
      makes_a_goal(snags, cafe)
      prove goals.has(Goal { snags })
    }
  }
}

proof fn one_more_life(snags: [Snag], cafe: Cafe, life: Life) {
  require are_snags_of(snags, cafe, Int(life))
  claim are_snags_of(snags + cafe.snags(life), cafe, Int(life) + 1)
}

proof fn makes_a_goal(snags: List<Snag>, cafe: Cafe) {
  require are_snags_of(snags, cafe, 7),
    every trouble: Trouble { cafe.place_of(trouble) is :lodged(_) }
  claim has_two_of_each(snags) and Goal { snags }.is_met_by(cafe)

  has_two(snags, cafe, :jam, :goose)
  has_two(snags, cafe, :pipe, :purse)
  has_two(snags, cafe, :meeting, :carousel)
}

proof fn has_two(snags: [Snag], cafe: Cafe, first: Trouble, second: Trouble) {
  require are_snags_of(snags, cafe, 7), troubles.are_a_pair(first, second)
  require cafe.place_of(first) is :lodged(_), cafe.place_of(second) is :lodged(_)
  claim Part.all.count(part => snags.has(Snag { part, shape: first.shape })) == 2

  if cafe.place_of(first) is :lodged(one) and cafe.place_of(second) is :lodged(other) {
    two_parts(one, other, part => snags.has(Snag { part, shape: first.shape }))
  }
}

proof fn two_parts(one: Part, other: Part, is_counted: fn(Part) -> Bool) {
  require one != other, every part: Part { is_counted(part) == (part == one or part == other) }
  claim Part.all.count(is_counted) == 2
}
