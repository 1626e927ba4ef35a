// The seven days, each with its own customers, order and morning.
import json { Json }
import ./flow { Flow }
import ./lives { Life, Part, Stop }
import ./mood
import ./troubles { Trouble }

// `par` is the fewest slices that make the day perfect, from its morning.
pub table Weekday | title: Str  | par: Int {
  monday          | "Monday"    | 8
  tuesday         | "Tuesday"   | 6
  wednesday       | "Wednesday" | 8
  thursday        | "Thursday"  | 8
  friday          | "Friday"    | 9
  saturday        | "Saturday"  | 9
  sunday          | "Sunday"    | 11
}

pub Weekday is Json

pub table is_away(weekday: Weekday, life: Life) -> Bool {
  :tuesday   | :asha or :nell           => true
  :wednesday | :odile                   => true
  :thursday  | :odile or :augustus      => true
  :friday    | :tomas                   => true
  :saturday  | :asha                    => true
  :sunday    | :bram or :tomas or :asha => true
  _          | _                        => false
}

pub table Bound | words: Str {
  at_least      | "at least"
  at_most       | "at most"
}

// What one gauge has to show, for the day to be perfect.
pub data Order { subject: Literal, end: Stop, bound: Bound, percent: Int }

pub table order_of(weekday: Weekday) -> Order? {
  :monday or :tuesday => none
  :wednesday          => Order { subject: "Tomas’s savings", end: :savings, bound: :at_least, percent: 200 }
  :thursday           => Order { subject: "Sam", end: :sam, bound: :at_least, percent: 200 }
  :friday             => Order { subject: "The cold vault", end: :vault, bound: :at_most, percent: 40 }
  :saturday           => Order { subject: "The till", end: :till, bound: :at_least, percent: 200 }
  :sunday             => Order { subject: "Nell’s hull", end: :hull, bound: :at_least, percent: 200 }
}

// An order is for a gauge that can be seen that day.
claim every weekday: Weekday {
  if order_of(weekday) is some(order) {
    order.end.life.ends_at(order.end) and not is_away(weekday, order.end.life)
  }
}

// It goes by the rounded figure that the gauge shows.
pub fn Order.is_met_by(self, flow: Flow) -> Bool {
  figure = mood.percent_of_usual(@end, flow.at(@end))
  match @bound {
    :at_least => figure >= @percent
    :at_most => figure <= @percent
  }
}

// Where a trouble is in the morning.
pub table start_of(weekday: Weekday, trouble: Trouble) -> Part {
  :thursday | :jam      => :rumor
  :saturday | :jam      => :chapter
  :saturday | :goose    => :haul
  :saturday | :pipe     => :hoard
  :saturday | :purse    => :watering
  :saturday | :meeting  => :takings
  :saturday | :carousel => :daydreams
  _         | _         => trouble.home
}

// The town, and the customers who are in.
pub fn Weekday.diners(self) -> List<Life> {
  claim every life: Life { result.has(life) == not is_away(self, life) }
  claim result[0] == :town and every index in 1..result.size { result[index] != :town }

  Life.all.filter(life => not is_away(self, life))
}

pub fn Weekday.next(self) -> Weekday? { Weekday.all.get(Int(self) + 1) }
