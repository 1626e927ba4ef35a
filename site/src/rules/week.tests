import ./flow { Snag }

test "an order goes by the figure shown, which is rounded, and is met at exactly its own figure" {
  // This leaves 37.5% in the vault, which its gauge shows as 38%.
  today =
    flow.run(:augustus, [Snag { part: :tips, shape: :circle }, Snag { part: :hoard, shape: :leak }])
  for (bound, percent, is_met) in [
    (Bound.at_least, 38, true),
    (Bound.at_least, 39, false),
    (Bound.at_most, 38, true),
    (Bound.at_most, 37, false),
  ] {
    expect Order { subject: "The vault", end: :vault, bound, percent }.is_met_by(today) == is_met
  }
}
