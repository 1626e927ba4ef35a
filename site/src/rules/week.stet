// The seven days, each with its own customers and its own morning.
import json { Json }
import ./lives { Life, Part }
import ./troubles { Trouble }

// `par` is the fewest slices that make the day perfect, from its morning.
pub table Weekday | title: Str  | par: Int {
  monday          | "Monday"    | 8
  tuesday         | "Tuesday"   | 6
  wednesday       | "Wednesday" | 8
  thursday        | "Thursday"  | 8
  friday          | "Friday"    | 9
  saturday        | "Saturday"  | 9
  sunday          | "Sunday"    | 11
}

pub Weekday is Json

pub table is_away(weekday: Weekday, life: Life) -> Bool {
  :tuesday   | :asha or :nell           => true
  :wednesday | :odile                   => true
  :thursday  | :odile or :augustus      => true
  :friday    | :tomas                   => true
  :saturday  | :asha                    => true
  :sunday    | :bram or :tomas or :asha => true
  _          | _                        => false
}

// Where a trouble is in the morning.
pub table start_of(weekday: Weekday, trouble: Trouble) -> Part {
  :thursday | :jam      => :rumor
  :saturday | :jam      => :chapter
  :saturday | :goose    => :haul
  :saturday | :pipe     => :hoard
  :saturday | :purse    => :watering
  :saturday | :meeting  => :takings
  :saturday | :carousel => :daydreams
  _         | _         => trouble.home
}

// The town, and the customers who are in.
pub fn Weekday.diners(self) -> List<Life> {
  claim every life: Life { result.has(life) == not is_away(self, life) }

  Life.all.filter(life => not is_away(self, life))
}
