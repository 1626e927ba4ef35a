// Every way that troubles could be spread over a life, with at most one on a part.
pub fn all_spreads(life: Life) -> List<List<Snag>> {
  var spreads: List<List<Snag>> = [[]]
  for part in life.parts() {
    with_one_more = part.shapes.flat_map(shape => spreads.map(it => it + [Snag { part, shape }]))
    spreads.append(with_one_more)
  }

  spreads
}

fn at_ends(life: Life, snags: [Snag]) -> List<Int> {
  flow = run(life, snags)
  life.ends().map(stop => flow.at(stop))
}

test "without trouble, each part carries its size" {
  for part in Part.all {
    expect usual(part.life()).along(part) == Passage { arrives: part.size.amount }
  }
}

test "a blockage sends its share the other way" {
  // Odile's ends are lying awake, the novel and the rent.
  expect at_ends(:odile, []) == [480, 720, 240]
  expect at_ends(:odile, [Snag { part: :chapter, shape: :blockage }]) == [480, 0, 960]
  expect at_ends(:odile, [Snag { part: :reviews, shape: :blockage }]) == [0, 1080, 360]
}

test "a circle keeps all that enters it" {
  expect at_ends(:odile, [Snag { part: :chapter, shape: :circle }]) == [480, 0, 240]
}

test "a leak loses half, which may turn up elsewhere" {
  // Tomas's ends are the drawer, Sam and his savings.
  expect at_ends(:tomas, [Snag { part: :wages, shape: :leak }]) == [480, 240, 120]
  expect at_ends(:tomas, [Snag { part: :letters, shape: :leak }]) == [240, 480, 240]
}

test "in every spread of troubles, all that starts is accounted for" {
  for life in Life.all {
    for snags in all_spreads(life) {
      flow = run(life, snags)
      dead_ends = life.stops().filter(stop => {
        ways_out(stop).all(part => snags.has(Snag { part, shape: :blockage }))
      })

      circling = life.parts().sum(part => flow.along(part).circles)
      lost = life.parts().filter(part => part.drips_to is none).sum(part => flow.along(part).leaks)
      expect dead_ends.sum(stop => flow.at(stop)) + circling + lost == life.stops().sum(spring)
    }
  }
}

test "in every spread of troubles, a part flows freely if nothing is on it" {
  for life in Life.all {
    for snags in all_spreads(life) {
      flow = run(life, snags)
      for part in life.parts() {
        if snags.any(snag => snag.part == part) { continue }
        passage = flow.along(part)
        expect passage.arrives == passage.enters()
        expect passage.arrives
          >= flow.at(part.from) * part.size.amount / total_size(ways_out(part.from))
      }
    }
  }
}

test "in every spread of troubles, scraping one off lets more through, unless none was coming" {
  for life in Life.all {
    for snags in all_spreads(life) {
      before = run(life, snags)
      for Snag { part, .. } in snags {
        after = run(life, snags.filter(snag => snag.part != part))
        expect after.at(part.from) == before.at(part.from)
        expect (after.along(part).arrives > before.along(part).arrives) == (after.at(part.from) > 0)
      }
    }
  }
}

// A plain model, which works back from a stop and never rounds.
pub fn exactly_at(stop: Stop, snags: [Snag]) -> F64 {
  (ways_in, ways_on) =
    (Part.all.filter(it => it.to == stop), Part.all.filter(it => it.from == stop))
  var amount = F64(max(0, ways_on.sum(it => it.size.amount) - ways_in.sum(it => it.size.amount)))
  open = stop.life.parts().filter(part => not snags.has(Snag { part, shape: :blockage }))
  for part in open {
    fraction = if snags.has(Snag { part, shape: :leak }) {
      if part.to == stop or part.drips_to == some(stop) { 0.5 } else { 0.0 }
    } else if part.to == stop and not snags.has(Snag { part, shape: :circle }) {
      1.0
    } else {
      0.0
    }

    if fraction == 0.0 { continue }
    whole = open.filter(it => it.from == part.from).sum(it => it.size.amount)
    amount += fraction * exactly_at(part.from, snags) * F64(part.size.amount) / F64(whole)
  }

  amount
}

// Moods and percentages are worked out from these amounts, so any rounding here could show there.
test "in every spread of troubles, the flow is just what an exact model says" {
  for life in Life.all {
    for snags in all_spreads(life) {
      today = run(life, snags)
      for stop in life.stops() { expect F64(today.at(stop)) == exactly_at(stop, snags) }
    }
  }
}
