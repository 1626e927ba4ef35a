// Helpers for putting any sentence together.

// The page's own words all begin with an ASCII letter.
pub fn capitalized(words: Str) -> Text {
  words.first_bytes(1).upper_ascii() + words[min(1, words.size)..]
}

expect capitalized("the goose") == "The goose"

pub fn listed(names: [Text], conjunction: Str) -> Text {
  if names.size < 2 { return names.join("") }
  last = names.size - 1
  "{names[..last].join(", ")} {conjunction} {names[last]}"
}

test listed {
  ["jam"], "or"                  => "jam"
  ["jam", "tea"], "or"           => "jam or tea"
  ["jam", "tea", "toast"], "and" => "jam, tea and toast"
}
