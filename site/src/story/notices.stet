// What the notice says of a move or a refusal, and when there's no news.
import ../rules/cafe { Cafe, Refusal }
import ../rules/lives { Life, Part }
import ../rules/troubles { Slice, Trouble }
import ./prose { capitalized }

// What to do next, for when there's no news to give.
pub fn advice(cafe: Cafe, visiting: Life, picked: Slice?) -> Text {
  if picked is some(slice) { return "{describe(slice)} Who’s hungry?" }
  if cafe.is_perfect() {
    return "Everyone is delighted. Leave well alone, or stir things up for the scrapbook."
  }

  if cafe.servings == 0 and visiting == :town and not cafe.troubles_in(:town).is_empty() {
    return "Your café can remove any trouble, if somebody eats it. Pick one to scrape it onto toast."
  }

  if cafe.troubles_in(visiting).is_empty() {
    return "There’s nothing to scrape here. Choose another diner at the counter."
  }

  "Scrape a trouble onto toast, or choose another diner at the counter."
}

fn describe(slice: Slice) -> Text {
  trouble = slice.trouble
  "{capitalized(trouble.label)} is a {trouble.size.name} {trouble.shape.name}, and tastes of {slice.flavor.name}."
}

pub fn scraped(trouble: Trouble, part: Part) -> Text {
  "You scrape {trouble.label} off {part.label}. It tastes of {part.flavor.name}. Who’s hungry?"
}

pub fn refused(refusal: Refusal, trouble: Trouble, life: Life) -> Text {
  match refusal {
    :already_on_toast => "{capitalized(trouble.label)} is on toast already."
    :rack_is_full => "The toast rack is full. Somebody has to eat a slice first."
    :not_on_toast => "{capitalized(trouble.label)} isn’t on toast any more."
    :no_room =>
      "{life.title} sends it back. No free part of that life can take {trouble.shape.with_article}."
    :away => away(life)
  }
}

pub fn away(life: Life) -> Text { "{life.title} is away today." }
