// How a place is described: on a part's sign, and in the list of all the troubles.
import ../rules/cafe { Place }
import ../rules/lives { Part }
import ./prose { capitalized, listed }

pub fn kind_of(part: Part) -> Text { "a {part.size.name} flow of {part.flavor.name}" }

pub fn sign(part: Part) -> Text {
  shapes = part.shapes.map(shape => Text(shape.with_article))
  "{capitalized(part.label)}: {kind_of(part)}, with room for {listed(shapes, "or")}."
}

pub fn whereabouts(place: Place) -> Text {
  match place {
    :toast(_) => "on toast"
    :lodged(part) => "{part.life().title}: {part.label}"
  }
}
