// The ways that the six troubles can be placed on a perfect day. There are only a few.
import ./flow { Snag }
import ./lives { Life, Part, Shape }
import ./mood
import ./week { Weekday, is_away }

// It goes by shape, since a flow can't tell two troubles of one shape apart.
pub data Goal { snags: List<Snag> }

pub fn of_day(weekday: Weekday) -> List<Goal> {
  var found: List<List<Snag>> = [[]]
  for life in Life.all {
    choices = spreads(life).filter(snags => will_do(weekday, life, snags))
    found = found.flat_map(earlier => choices.map(snags => earlier + snags))
  }

  found.filter(snags => has_two_of_each(snags)).map(snags => Goal { snags })
}

// Every way to put troubles on a life's parts.
fn spreads(life: Life) -> List<List<Snag>> {
  var found: List<List<Snag>> = [[]]
  for part in life.parts() {
    found.append(found.flat_map(snags => part.shapes.map(shape => snags + [Snag { part, shape }])))
  }

  found
}

fn will_do(weekday: Weekday, life: Life, snags: [Snag]) -> Bool {
  if is_away(weekday, life) { return snags.is_empty() }
  if mood.mood_of(life, snags) != :delighted { return false }
  order = week.order_of(weekday) else return true
  order.end.life != life or order.is_met_by(flow.run(life, snags))
}

fn has_two_of_each(snags: [Snag]) -> Bool {
  Shape.all.all(shape => Part.all.count(part => snags.has(Snag { part, shape })) == 2)
}
