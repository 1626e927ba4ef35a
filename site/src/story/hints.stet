// What "Hint" says. The rule is in cure.stet.
import ../rules/cafe { Cafe }
import ../rules/cure { Hint }
import ../rules/flow { Snag }
import ../rules/lives { Flavor, Life }
import ../rules/troubles { Trouble }
import ./orders
import ./prose { listed }

pub fn for_life(cafe: Cafe, life: Life) -> Text {
  "The cook says: {cooks_words(cure.hint(cafe, life), life)}"
}

fn cooks_words(hint: Hint, life: Life) -> Text {
  match hint {
    :town_needs_nothing => "the town needs nothing. Leave well alone."
    :town_wants_no_trouble => "the town wants no trouble at all. Feed it to the customers."
    :delighted(none) => "{life.title} is delighted already."
    :delighted(some(unmet)) =>
      "{life.title} is delighted already. The order isn’t met yet: {orders.in_full(unmet)}."
    :just_scrape(scrapes) => "just {scraping(scrapes)}."
    :by_flavor(scrapes, remedies) => "{scraping_first(scrapes)}try {by_flavor(remedies)}."
    :by_size(scrapes, remedies) => "{scraping_first(scrapes)}try {by_size(remedies)}."
  }
}

fn scraping(scrapes: [Trouble]) -> Text {
  "scrape off {listed(scrapes.map(trouble => Text(trouble.label)), "and")}"
}

fn scraping_first(scrapes: [Trouble]) -> Text {
  if scrapes.is_empty() { "" } else { "{scraping(scrapes)}, and then " }
}

fn landing(remedy: Snag) -> Text { "{remedy.shape.with_article} on {remedy.part.label}" }

// Remedies of one flavor are named together, so that it's only said once.
fn by_flavor(remedies: [Snag]) -> Text {
  Flavor.all
    .filter_map(flavor => {
      names = remedies.filter(snag => snag.part.flavor == flavor).map(landing)
      if names.is_empty() { return none }
      "{listed(names, "or")}, from a slice that tastes of {flavor.name}"
    })
    .join(", or ")
}

fn by_size(remedies: [Snag]) -> Text {
  flavors = Flavor.all.filter(flavor => remedies.any(snag => snag.part.flavor == flavor))
  taste = listed(flavors.map(flavor => Text(flavor.name)), "or")
  "{listed(remedies.map(landing), "or")}. "
    + "No other part can give it the taste of {taste} today, so it has to land there by size"
}
