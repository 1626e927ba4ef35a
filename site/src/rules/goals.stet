// The ways that the six troubles can be placed on a perfect day. There are only a few.
import ./cafe { Cafe, Place }
import ./flow { Snag }
import ./lives { Life, Part, Shape }
import ./mood
import ./spreads
import ./troubles { Trouble }
import ./week { Weekday, is_away }

part goals_laws

// It goes by shape, since a flow can't tell two troubles of one shape apart.
pub data Goal { snags: List<Snag> }

pub fn Goal.wants(self, trouble: Trouble, place: Place) -> Bool {
  place is :lodged(part) and @snags.has(Snag { part, shape: trouble.shape })
}

pub fn of_day(weekday: Weekday) -> List<Goal> {
  claim are_all(result, weekday)

  var found: List<List<Snag>> = [[]]
  for index, life in Life.all {
    invariant covers(found, weekday, index)

    spec earlier = found
    choices = spreads.of_life(life).filter(snags => will_do(weekday, life, snags))
    found = spreads.joined(found, choices)
    proof covers_one_more(earlier, choices, found, weekday, life)
  }

  goals = found.filter(snags => has_two_of_each(snags)).map(snags => Goal { snags })
  proof none_is_dropped(found, goals, weekday)
  goals
}

fn will_do(weekday: Weekday, life: Life, snags: [Snag]) -> Bool {
  if is_away(weekday, life) { return snags.is_empty() }
  if mood.mood_of(life, snags) != :delighted { return false }
  order = week.order_of(weekday) else return true
  order.end.life != life or order.is_met_by(flow.run(life, snags))
}

fn has_two_of_each(snags: [Snag]) -> Bool {
  Shape.all.all(shape => Part.all.count(part => snags.has(Snag { part, shape })) == 2)
}
