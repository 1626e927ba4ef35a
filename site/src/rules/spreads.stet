// A spread is one way to put troubles on a life's parts.
import ./cafe { Cafe }
import ./flow { Snag }
import ./lives { Life, Part }

part spreads_laws

pub fn of_life(life: Life) -> List<List<Snag>> {
  claim has_every_spread(result, life.parts())

  var found: List<List<Snag>> = [[]]
  parts = life.parts()
  for index, part in parts {
    invariant has_every_spread(found, parts[..index])

    spec earlier = found
    found.append(joined(found, part.shapes.map(shape => [Snag { part, shape }])))
    proof one_more_part(earlier, found, parts, index)
  }

  found
}

pub fn joined(starts: [List<Snag>], ends: [List<Snag>]) -> List<List<Snag>> {
  claim every start in starts {
    every end in ends { result.has(start + end) }
  }

  starts.flat_map(start => ends.map(end => start + end))
}
