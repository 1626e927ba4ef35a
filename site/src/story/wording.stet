// The sentences that the page puts together from the state of the day.
import ../rules/cafe { Cafe, Place, Refusal }
import ../rules/cook
import ../rules/cure { Hint }
import ../rules/flow { Snag }
import ../rules/lives { Flavor, Life, Part }
import ../rules/moves { Move }
import ../rules/troubles { Slice, Trouble }
import ../rules/week { Order }

// The page's own words all begin with an ASCII letter.
pub fn capitalized(words: Str) -> Text {
  words.first_bytes(1).upper_ascii() + words[min(1, words.size)..]
}

expect capitalized("the goose") == "The goose"

pub fn listed(names: [Text], conjunction: Str) -> Text {
  if names.size < 2 { return names.join("") }
  last = names.size - 1
  "{names[..last].join(", ")} {conjunction} {names[last]}"
}

test listed {
  ["jam"], "or"                  => "jam"
  ["jam", "tea"], "or"           => "jam or tea"
  ["jam", "tea", "toast"], "and" => "jam, tea and toast"
}

fn describe(slice: Slice) -> Text {
  trouble = slice.trouble
  "{capitalized(trouble.label)} is a {trouble.size.name} {trouble.shape.name}, and tastes of {slice.flavor.name}."
}

// What to do next, for when there's no news to give.
pub fn advice(cafe: Cafe, visiting: Life, picked: Slice?) -> Text {
  if picked is some(slice) { return "{describe(slice)} Who’s hungry?" }
  if cafe.is_perfect() {
    return "Everyone is delighted. Leave well alone, or stir things up for the scrapbook."
  }

  if cafe.servings == 0 and visiting == :town and not cafe.troubles_in(:town).is_empty() {
    return "Your café can remove any trouble, if somebody eats it. Pick one to scrape it onto toast."
  }

  if cafe.troubles_in(visiting).is_empty() {
    return "There’s nothing to scrape here. Choose another diner at the counter."
  }

  "Scrape a trouble onto toast, or choose another diner at the counter."
}

pub fn hint(cafe: Cafe, life: Life) -> Text {
  "The cook says: {cooks_words(cure.hint(cafe, life), life)}"
}

fn cooks_words(hint: Hint, life: Life) -> Text {
  match hint {
    :town_needs_nothing => "the town needs nothing. Leave well alone."
    :town_wants_no_trouble => "the town wants no trouble at all. Feed it to the customers."
    :delighted(none) => "{life.title} is delighted already."
    :delighted(some(unmet)) =>
      "{life.title} is delighted already. The order isn’t met yet: {order(unmet)}."
    :just_scrape(scrapes) => "just {scraping(scrapes)}."
    :by_flavor(scrapes, remedies) => "{first(scrapes)}try {by_flavor(remedies)}."
    :by_size(scrapes, remedies) => "{first(scrapes)}try {by_size(remedies)}."
  }
}

fn scraping(scrapes: [Trouble]) -> Text {
  "scrape off {listed(scrapes.map(trouble => Text(trouble.label)), "and")}"
}

fn first(scrapes: [Trouble]) -> Text {
  if scrapes.is_empty() { "" } else { "{scraping(scrapes)}, and then " }
}

fn landing(remedy: Snag) -> Text { "{remedy.shape.with_article} on {remedy.part.label}" }

// Remedies of one flavor are named together, so that it's only said once.
fn by_flavor(remedies: [Snag]) -> Text {
  Flavor.all
    .filter_map(flavor => {
      names = remedies.filter(snag => snag.part.flavor == flavor).map(landing)
      if names.is_empty() { return none }
      "{listed(names, "or")}, from a slice that tastes of {flavor.name}"
    })
    .join(", or ")
}

fn by_size(remedies: [Snag]) -> Text {
  flavors = Flavor.all.filter(flavor => remedies.any(snag => snag.part.flavor == flavor))
  taste = listed(flavors.map(flavor => Text(flavor.name)), "or")
  "{listed(remedies.map(landing), "or")}. "
    + "No other part can give it the taste of {taste} today, so it has to land there by size"
}

pub fn what_next(cafe: Cafe) -> Text {
  way = cook.shortest_way(cafe)
  move = way.first() else return "The cook says: it’s a perfect day already."
  slices = moves.slices_in(way).with_noun("slice", "slices")
  "The cook says: {instruction(cafe, move)}. {slices} to go."
}

fn instruction(cafe: Cafe, move: Move) -> Text {
  match move {
    :serve(trouble, life) => "serve {trouble.label} to {life.diner}"
    :scrape(trouble) => {
      :lodged(part) = cafe.place_of(trouble) else panic("the cook's moves are never refused")
      "scrape {trouble.label} off {part.label}"
    }
  }
}

pub fn target(order: Order) -> Text { "{order.bound.words} {order.percent}%" }

pub fn order(order: Order) -> Text { "{order.subject} {target(order)}" }

pub fn kind_of(part: Part) -> Text { "a {part.size.name} flow of {part.flavor.name}" }

pub fn sign(part: Part) -> Text {
  shapes = part.shapes.map(shape => Text(shape.with_article))
  "{capitalized(part.label)}: {kind_of(part)}, with room for {listed(shapes, "or")}."
}

pub fn scraped(trouble: Trouble, part: Part) -> Text {
  "You scrape {trouble.label} off {part.label}. It tastes of {part.flavor.name}. Who’s hungry?"
}

pub fn refused(refusal: Refusal, trouble: Trouble, life: Life) -> Text {
  match refusal {
    :already_on_toast => "{capitalized(trouble.label)} is on toast already."
    :rack_is_full => "The toast rack is full. Somebody has to eat a slice first."
    :not_on_toast => "{capitalized(trouble.label)} isn’t on toast any more."
    :no_room =>
      "{life.title} sends it back. No free part of that life can take {trouble.shape.with_article}."
    :away => away(life)
  }
}

pub fn away(life: Life) -> Text { "{life.title} is away today." }

pub fn whereabouts(place: Place) -> Text {
  match place {
    :toast(_) => "on toast"
    :lodged(part) => "{part.life().title}: {part.label}"
  }
}

// Why a slice settled on a part, of all the openings that it had.
pub fn reason(slice: Slice, part: Part, openings: [Part]) -> Text {
  (shape, flavor) = (slice.trouble.shape.with_article, slice.flavor.name)
  if openings.size == 1 { return "No other part had room for {shape}." }
  ties = slice.ties_with(part, openings).map(other => Text(other.label))
  tie = if ties.is_empty() { "" } else { " It was a tie with {listed(ties, "and")}." }
  if part.flavor != slice.flavor {
    return "No part with room for {shape} tasted of {flavor}, and none was nearer in size than this.{tie}"
  }

  if openings.count(it => it.flavor == slice.flavor) == 1 {
    return "It had room for {shape}, and tasted of {flavor} like the slice."
  }

  verdict = if ties.is_empty() { "it was the nearest" } else { "none was nearer" }
  "Of the parts that had room for {shape} and tasted of {flavor}, {verdict} in size.{tie}"
}

test "each way of choosing has its reason" {
  pipe = Slice { trouble: :pipe, flavor: :chores }
  expect reason(pipe, :haul, [:haul]).starts_with("No other part had room for a leak")
  expect reason(pipe, :letters, [:wages, :letters])
    .contains("No part with room for a leak tasted of chores")
  expect reason(pipe, :haul, [:haul, :postcards]).ends_with("tasted of chores like the slice.")
  expect reason(pipe, :haul, [:haul, :repairs]).ends_with("It was a tie with the repairs.")
  expect reason(Slice { ..pipe, trouble: :purse }, :repairs, [:haul, :repairs])
    .ends_with("it was the nearest in size.")
  expect reason(Slice { ..pipe, flavor: :news }, :haul, [:haul, :repairs, :postcards])
    .ends_with("It was a tie with the repairs and the postcards.")
}
