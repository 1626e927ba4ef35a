import ../rules/cafe { Refusal, spare_troubles }
import ../rules/lives { Flavor, Life }

fn size_gap(slice: Slice, part: Part) -> Int {
  (part.size.amount - slice.trouble.size.amount).abs()
}

// Holds each thing that a reason can say against the other parts that had room for the slice.
fn expect_true_reason(words: Str, slice: Slice, part: Part, others: [Part]) {
  has_flavor = part.flavor == slice.flavor
  rivals = others.filter(other => (other.flavor == slice.flavor) == has_flavor)
  ties = rivals.filter(other => size_gap(slice, other) == size_gap(slice, part))
  expect words.contains("It was a tie") == not ties.is_empty()
  expect part.life().parts().filter(other => words.contains(other.label)) == ties

  expect words.contains(slice.trouble.shape.with_article)
  expect words.starts_with("No other part had room") == others.is_empty()
  if others.is_empty() { return }
  expect words.contains("tasted of {slice.flavor.name}")
  expect words.starts_with("No part with room")
    == (not has_flavor and others.all(other => other.flavor != slice.flavor))
  expect words.contains("like the slice") == (has_flavor and rivals.is_empty())
  if words.contains("the nearest in size") {
    expect rivals.all(other => size_gap(slice, other) > size_gap(slice, part))
  }

  if words.contains("none was nearer in size") {
    expect rivals.all(other => size_gap(slice, other) >= size_gap(slice, part))
  }
}

test "the reason for every possible landing is true, and names each part that tied" {
  for life in Life.all {
    for day in cafe.all_days(life) {
      for trouble in spare_troubles(day, life) {
        openings = day.openings(trouble, life)
        for flavor in Flavor.all {
          slice = Slice { trouble, flavor }
          var later = cafe.with_slice(day, slice)
          part = later.serve(trouble, life) catch Refusal(_) { continue }
          others = openings.filter(other => other != part)
          expect_true_reason(reason(slice, part, openings), slice, part, others)
        }
      }
    }
  }
}
