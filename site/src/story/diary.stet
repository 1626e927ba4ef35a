// What's said of each day of the week.
import ../rules/lives { Life }
import ../rules/week { Weekday, is_away }
import ./prose { listed }

pub table story(weekday: Weekday) -> Str {
  :monday    => "The whole town is stuck, and everyone’s hungry."
  :tuesday   => "Nell is rowing the doctor out to the lighthouse."
  :wednesday => "Tomas has seen a ring in a shop window."
  :thursday  => "The rumor is stuck, so Tomas dares to speak up."
  :friday    => "Augustus has heard that the auditor is coming."
  :saturday  => "The town slept well. Its troubles went visiting."
  :sunday    => "There’s a gale due, and the Marigold creaks."
}

pub fn absences(weekday: Weekday) -> Text {
  names = Life.all.filter(life => is_away(weekday, life)).map(life => Text(life.title))
  if names.is_empty() { "Everyone’s in" } else { "Away: {listed(names, "and")}" }
}

pub fn morning(weekday: Weekday) -> Text { "It’s {weekday.title} morning. {story(weekday)}" }
