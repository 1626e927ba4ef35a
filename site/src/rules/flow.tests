// Every way that troubles could be spread over a life, with at most one on a part.
pub fn all_spreads(life: Life) -> List<List<Snag>> {
  var spreads: List<List<Snag>> = [[]]
  for part in life.parts() {
    with_one_more = part.shapes.flat_map(shape => spreads.map(it => it + [Snag { part, shape }]))
    spreads.append(with_one_more)
  }

  spreads
}

fn at_ends(life: Life, snags: [Snag]) -> List<Int> {
  flow = run(life, snags)
  life.ends().map(stop => flow.at(stop))
}

test "without trouble, each part carries its bulk" {
  for part in Part.all {
    expect usual(part.life()).along(part) == Passage { arrives: part.bulk.amount }
  }
}

test "a blockage sends its share the other way" {
  // Odile's ends are lying awake, the novel and the rent.
  expect at_ends(:odile, []) == [240, 360, 120]
  expect at_ends(:odile, [Snag { part: :chapter, shape: :blockage }]) == [240, 0, 480]
  expect at_ends(:odile, [Snag { part: :reviews, shape: :blockage }]) == [0, 540, 180]
}

test "a circle keeps all that enters it" {
  expect at_ends(:odile, [Snag { part: :chapter, shape: :circle }]) == [240, 0, 120]
}

test "a leak loses half, which may turn up elsewhere" {
  // Tomas's ends are the drawer, Sam and his savings.
  expect at_ends(:tomas, [Snag { part: :wages, shape: :leak }]) == [240, 120, 60]
  expect at_ends(:tomas, [Snag { part: :letters, shape: :leak }]) == [120, 240, 120]
}

test "in every spread of troubles, all that starts is accounted for" {
  for life in Life.all {
    for snags in all_spreads(life) {
      flow = run(life, snags)
      dead_ends = life.stops().filter(stop => {
        ways_out(stop).all(part => snags.has(Snag { part, shape: :blockage }))
      })

      circling = life.parts().sum(part => flow.along(part).circles)
      lost = life.parts().filter(part => part.drips_to is none).sum(part => flow.along(part).leaks)
      expect dead_ends.sum(stop => flow.at(stop)) + circling + lost == life.stops().sum(spring)
    }
  }
}

test "in every spread of troubles, a part flows freely if nothing is on it" {
  for life in Life.all {
    for snags in all_spreads(life) {
      flow = run(life, snags)
      for part in life.parts() {
        if snags.any(snag => snag.part == part) { continue }
        passage = flow.along(part)
        expect passage.arrives == passage.enters()
        expect passage.arrives
          >= flow.at(part.from) * part.bulk.amount / total_bulk(ways_out(part.from))
      }
    }
  }
}
