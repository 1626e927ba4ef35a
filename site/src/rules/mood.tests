import ./lives { Part, Shape }

fn mood_with(part: Part, shape: Shape) -> Mood { mood_of(part.life(), [Snag { part, shape }]) }

test "a mood weighs what's gained against what's lost" {
  expect mood_of(:odile, []) == :as_ever
  expect mood_with(:reviews, :circle) == :delighted
  expect mood_with(:chapter, :circle) == :miserable
  expect mood_with(:chapter, :blockage) == :torn
}

test "the town is delighted to have no trouble, and by no trouble that it could have" {
  expect mood_of(:town, []) == :delighted
  expect remedies(:town, []).is_empty()
}

test "however troubles are spread over the town, it's only delighted with none" {
  for snags in flow.all_spreads(:town) {
    expect (mood_of(:town, snags) == :delighted) == snags.is_empty()
  }
}

test "each customer has a remedy" {
  expect lives.customers()
      .map(life => remedies(life, []).map(it => "{it.part.name} {it.shape.name}"))
    == [
      ["reviews blockage", "reviews circle"],
      ["rumor blockage", "rumor circle", "whispers leak"],
      ["letters leak"],
      ["favors circle"],
      ["hoard leak"],
      ["interest blockage"],
    ]
}

test "no trouble goes unnoticed" {
  for life in Life.all {
    for snag in possible_snags(life) { expect mood_of(life, [snag]) != :as_ever }
  }
}

expect percent_of_usual(:novel, 720) == 100
expect percent_of_usual(:novel, 480) == 67
expect percent_of_usual(:rent, 960) == 400

test "in every spread of troubles, each percentage is the exact one, with a half going up" {
  for life in Life.all {
    for snags in flow.all_spreads(life) {
      today = flow.run(life, snags)
      for end in life.ends() {
        exact = 100.0 * flow.exactly_at(end, snags) / flow.exactly_at(end, [])
        expect F64(percent_of_usual(end, today.at(end))) == (exact + 0.5).floor()
      }
    }
  }
}
