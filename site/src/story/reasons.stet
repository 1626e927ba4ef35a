// The answer to "Why there?"
import ../rules/lives { Part }
import ../rules/troubles { Slice }
import ./prose { listed }

// Why a slice settled on a part, of all the openings that it had.
pub fn reason(slice: Slice, part: Part, openings: [Part]) -> Text {
  (shape, flavor) = (slice.trouble.shape.with_article, slice.flavor.name)
  if openings.size == 1 { return "No other part had room for {shape}." }
  ties = slice.ties_with(part, openings).map(other => Text(other.label))
  tie = if ties.is_empty() { "" } else { " It was a tie with {listed(ties, "and")}." }
  if part.flavor != slice.flavor {
    return "No part with room for {shape} tasted of {flavor}, and none was nearer in size than this.{tie}"
  }

  if openings.count(it => it.flavor == slice.flavor) == 1 {
    return "It had room for {shape}, and tasted of {flavor} like the slice."
  }

  verdict = if ties.is_empty() { "it was the nearest" } else { "none was nearer" }
  "Of the parts that had room for {shape} and tasted of {flavor}, {verdict} in size.{tie}"
}

test "each way of choosing has its reason" {
  pipe = Slice { trouble: :pipe, flavor: :chores }
  expect reason(pipe, :haul, [:haul]).starts_with("No other part had room for a leak")
  expect reason(pipe, :letters, [:wages, :letters])
    .contains("No part with room for a leak tasted of chores")
  expect reason(pipe, :haul, [:haul, :postcards]).ends_with("tasted of chores like the slice.")
  expect reason(pipe, :haul, [:haul, :repairs]).ends_with("It was a tie with the repairs.")
  expect reason(Slice { ..pipe, trouble: :purse }, :repairs, [:haul, :repairs])
    .ends_with("it was the nearest in size.")
  expect reason(Slice { ..pipe, flavor: :news }, :haul, [:haul, :repairs, :postcards])
    .ends_with("It was a tie with the repairs and the postcards.")
}
