import ../rules/lives { Stop }
import ../rules/mood

// The word by which a listener knows that a remark is about one of a life's ends.
table keyword(end: Stop) -> Str {
  :lying_awake => "awake"
  :funny_looks => "looks"
  :lender      => "moneylender"
  _            => end.name
}

pub fn subjects(words: Str, life: Life) -> List<Stop> {
  life.ends().filter(end => words.lower_ascii().contains(keyword(end)))
}

fn gauge(day: Cafe, end: Stop) -> Int { mood.percent_of_usual(end, day.flow(end.life).at(end)) }

fn shows_worse(day: Cafe, end: Stop) -> Bool {
  if end.role == :dreaded { gauge(day, end) > 100 } else { gauge(day, end) < 100 }
}

test "on every day, a diner gives thanks, opens, or grumbles about one gauge that's worse" {
  for life in Life.all {
    Profile { wish, thanks, .. } = profile(life)
    for day in cafe.all_days(life) {
      words = remark(day, life)
      is_opening = if life == :town {
        life.ends().all(end => gauge(day, end) == 0)
      } else {
        day.troubles_in(life).is_empty()
      }

      expect (words == wish) == is_opening
      expect (words == thanks) == (day.mood(life) == :delighted)
      if words == wish or words == thanks { continue }
      expect subjects(words, life) is [end] and shows_worse(day, end)
      expect words.starts_with("Coo. (") == (life == :town)
    }
  }
}

test "whatever can be worse than usual is grumbled about on some day" {
  for life in Life.all {
    days = cafe.all_days(life)
    grumbles = days
      .map(day => remark(day, life))
      .filter(words => words != profile(life).wish and words != profile(life).thanks)
    for end in life.ends() {
      expect grumbles.any(words => subjects(words, life) == [end])
        == days.any(day => shows_worse(day, end))
    }
  }
}
