// What the evening paper makes of the day.
import ../rules/cafe { Cafe }
import ../rules/closing
import ../rules/fussy
import ../rules/lives { Life, Part }
import ../rules/mood { Mood }
import ../rules/troubles { Trouble }
import ../rules/week { Weekday, is_away }
import ./orders
import ./prose

part report_laws

pub data Column { key life: Life, mood: Mood, troubles: List<Trouble> }

// A leftover that didn't get home, and the part that it's on.
pub data Stray { trouble: Trouble, part: Part }

pub data Report {
  weekday: Weekday,
  columns: List<Column>,
  servings: Int,
  has_unmet_order: Bool = false,
  // The leftovers that the pigeon cleared away for this edition: those that got home, and the rest.
  taken_home: List<Trouble> = [],
  strays: List<Stray> = [],
}

// There's no paper while there's trouble on toast, so closing up clears the rack first.
pub fn of_day(cafe: Cafe) -> Report? {
  claim (result is none) == (any trouble: Trouble { cafe.place_of(trouble) is :toast(_) })

  // Everybody who's in has a column, and it's true.
  claim if result is some(report) {
    report.weekday == cafe.weekday
      and report.servings == cafe.servings
      and report.has_unmet_order == not cafe.meets_any_order()
      and report.columns.map(column => column.life) == cafe.weekday.diners()
      and every column in report.columns {
        column.mood == cafe.mood(column.life) and column.troubles == cafe.troubles_in(column.life)
      }
  }

  claim if result is some(report) { report.is_perfect() == cafe.has_no_flaw() }

  if cafe.has_leftovers() { return none }
  columns = cafe.weekday.diners()
    .map(life => Column { life, mood: cafe.mood(life), troubles: cafe.troubles_in(life) })
  has_unmet_order = cafe.unmet_order() is not none
  Report { weekday: cafe.weekday, columns, servings: cafe.servings, has_unmet_order }
}

// The paper once the pigeon has cleared these leftovers away.
pub fn of_closing(closed: Cafe, leftovers: [Trouble]) -> Report? {
  // It says that a trouble was taken home just if it was left over, and is there now.
  claim if result is some(report) {
    every trouble: Trouble {
      report.taken_home.has(trouble)
        == (leftovers.has(trouble) and closed.place_of(trouble) == :lodged(trouble.home))
    }
  }

  // Each other leftover is given with the part that it's on.
  claim if result is some(report) {
    every stray: Stray {
      report.strays.has(stray)
        == (leftovers.has(stray.trouble)
          and closed.place_of(stray.trouble) == :lodged(stray.part)
          and stray.part != stray.trouble.home)
    }
  }

  // The rest is the day's paper.
  claim (result is none) == closed.has_leftovers()
  claim if result is some(report) and of_day(closed) is some(today) {
    report == Report { ..today, taken_home: report.taken_home, strays: report.strays }
  }

  taken_home = leftovers.filter(trouble => closed.place_of(trouble) == :lodged(trouble.home))
  strays = leftovers.filter_map(trouble => {
    :lodged(part) = closed.place_of(trouble) else return none
    if part == trouble.home { none } else { Stray { trouble, part } }
  })

  Report { ..try of_day(closed), taken_home, strays }
}

pub fn Report.is_perfect(self) -> Bool {
  claim result == (not @has_unmet_order and every column in @columns { column.mood == :delighted })

  not @has_unmet_order and @columns.all(column => column.mood == :delighted)
}

fn Report.customers_who_are(self, mood: Mood) -> Int {
  @columns.count(column => column.life != :town and column.mood == mood)
}

fn Report.left_in_town(self) -> Int {
  @columns.filter(column => column.life == :town).sum(column => column.troubles.size)
}

fn Report.is_unchanged(self) -> Bool {
  @columns.all(column => {
    column.troubles.all(trouble => week.start_of(@weekday, trouble).life() == column.life)
  })
}

pub table Headline  | text: Str {
  everyone_thrilled | "Same Troubles as Ever; Everyone Thrilled"
  nothing_changes   | "Café Opens; Nothing Changes"
  breakfast_blamed  | "Diners Blame Breakfast"
  smooth_at_a_cost  | "Town Runs Smoothly, at Some Cost"
  some_good         | "Toast Does Some Good, Experts Concede"
  mixed_feelings    | "Mixed Feelings on Toast"
}

pub fn Report.headline(self) -> Headline {
  claim (result == :everyone_thrilled) == @is_perfect()

  // A headline that speaks of harm or of good has a customer to show for it. These hold for any
  // report, where `headline_suits_the_day` only covers those that `of_day` makes.
  claim if result == :smooth_at_a_cost { @has_customer(:torn) or @has_customer(:miserable) }
  claim if result == :breakfast_blamed { @has_customer(:miserable) }
  claim if result == :some_good { @has_customer(:delighted) }

  (delighted, miserable) = (@customers_who_are(:delighted), @customers_who_are(:miserable))
  if @is_perfect() { return :everyone_thrilled }
  if @is_unchanged() { return :nothing_changes }
  if miserable > delighted { return :breakfast_blamed }
  is_anyone_hurt = miserable > 0 or @customers_who_are(:torn) > 0
  if @left_in_town() == 0 and is_anyone_hurt { return :smooth_at_a_cost }
  if delighted > 0 { :some_good } else { :mixed_feelings }
}

pub fn Report.summary(self) -> Text {
  served = "The café served {@servings.with_noun("slice", "slices")} today."
  if @is_perfect() {
    praise = if @servings <= @weekday.par {
      "The cook is speechless."
    } else {
      "The cook says that it can be done in {@weekday.par}."
    }

    return "{served} Every trouble has found a life that needed it. {praise}"
  }

  delighted = @customers_who_are(:delighted)
  customers = @columns.count(column => column.life != :town)
  "{served} It delighted {delighted} of its {customers} customers, and left "
    + "{@left_in_town().with_noun("trouble", "troubles")} in the town."
}

pub fn Report.word_on_order(self) -> Text? {
  order = try week.order_of(@weekday)
  "{orders.in_full(order)}: the order {if @has_unmet_order { "wasn’t" } else { "was" }} met."
}

pub fn Report.word_on_leftovers(self) -> Text? {
  var sentences = List<Text>()
  if not @taken_home.is_empty() {
    names = @taken_home.map(trouble => Text(trouble.label))
    sentences.push("The pigeon took home {prose.listed(names, "and")}.")
  }

  sentences.append(@strays.map(it => "The pigeon left {it.trouble.label} on {it.part.label}."))
  if sentences.is_empty() { none } else { sentences.join(" ") }
}
