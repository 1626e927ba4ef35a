// What the evening paper makes of the day.
import ../rules/cafe { Cafe }
import ../rules/closing
import ../rules/goals
import ../rules/lives { Life, Part }
import ../rules/mood { Mood }
import ../rules/troubles { Trouble }
import ../rules/week { Weekday, is_away }
import ./wording

pub data Column { key life: Life, mood: Mood, troubles: List<Trouble> }

// A leftover that didn't get home, and the part that it's on.
pub data Stray { trouble: Trouble, part: Part }

pub data Report {
  weekday: Weekday,
  columns: List<Column>,
  servings: Int,
  has_unmet_order: Bool = false,
  // The leftovers that the pigeon cleared away for this edition: those that got home, and the rest.
  taken_home: List<Trouble> = [],
  strays: List<Stray> = [],
}

// There's no paper while there's trouble on toast, so closing up clears the rack first.
pub fn of_day(cafe: Cafe) -> Report? {
  claim (result is none) == (any trouble: Trouble { cafe.place_of(trouble) is :toast(_) })

  // Everybody who's in has a column, and it's true.
  claim if result is some(report) {
    report.weekday == cafe.weekday
      and report.servings == cafe.servings
      and report.has_unmet_order == not cafe.meets_any_order()
      and report.columns.map(column => column.life) == cafe.weekday.diners()
      and every column in report.columns {
        column.mood == cafe.mood(column.life) and column.troubles == cafe.troubles_in(column.life)
      }
  }

  claim if result is some(report) { report.is_perfect() == cafe.has_no_flaw() }

  if cafe.has_leftovers() { return none }
  columns = cafe.weekday.diners()
    .map(life => Column { life, mood: cafe.mood(life), troubles: cafe.troubles_in(life) })
  has_unmet_order = cafe.unmet_order() is not none
  Report { weekday: cafe.weekday, columns, servings: cafe.servings, has_unmet_order }
}

// The paper once the pigeon has cleared these leftovers away.
pub fn of_closing(closed: Cafe, leftovers: [Trouble]) -> Report? {
  // It says that a trouble was taken home just if it was left over, and is there now.
  claim if result is some(report) {
    every trouble: Trouble {
      report.taken_home.has(trouble)
        == (leftovers.has(trouble) and closed.place_of(trouble) == :lodged(trouble.home))
    }
  }

  // Each other leftover is given with the part that it's on.
  claim if result is some(report) {
    every stray: Stray {
      report.strays.has(stray)
        == (leftovers.has(stray.trouble)
          and closed.place_of(stray.trouble) == :lodged(stray.part)
          and stray.part != stray.trouble.home)
    }
  }

  // The rest is the day's paper.
  claim (result is none) == closed.has_leftovers()
  claim if result is some(report) and of_day(closed) is some(today) {
    report == Report { ..today, taken_home: report.taken_home, strays: report.strays }
  }

  taken_home = leftovers.filter(trouble => closed.place_of(trouble) == :lodged(trouble.home))
  strays = leftovers.filter_map(trouble => {
    :lodged(part) = closed.place_of(trouble) else return none
    if part == trouble.home { none } else { Stray { trouble, part } }
  })

  Report { ..try of_day(closed), taken_home, strays }
}

pub fn Report.is_perfect(self) -> Bool {
  claim result == (not @has_unmet_order and every column in @columns { column.mood == :delighted })

  not @has_unmet_order and @columns.all(column => column.mood == :delighted)
}

// A day is never called perfect while a customer who's in has no trouble, or the town has any.
pub proof fn perfect_day_is_earned(cafe: Cafe, life: Life) {
  claim if of_day(cafe) is some(report)
      and report.is_perfect()
      and (life != :town or goals.is_fussy(:town)) {
    (any trouble: Trouble { cafe.is_in(trouble, life) })
      == (life != :town and not is_away(cafe.weekday, life))
  }

  goals.town_wants_no_trouble(cafe)
}

// Closing up always brings out a paper. If there were leftovers, it doesn't call the day perfect.
pub proof fn closing_prints_a_paper(cafe: Cafe, closed: Cafe) {
  require closing.is_cleared(closed, cafe)
  claim if of_day(closed) returns paper { paper is not none }
  claim if cafe.has_leftovers() and goals.is_fussy(:town) and of_day(closed) is some(report) {
    not report.is_perfect()
  }

  perfect_day_is_earned(closed, :town)
}

spec fn Report.has_customer(self, mood: Mood) -> Bool {
  any column in @columns { column.life != :town and column.mood == mood }
}

fn Report.customers_who_are(self, mood: Mood) -> Int {
  @columns.count(column => column.life != :town and column.mood == mood)
}

fn Report.left_in_town(self) -> Int {
  @columns.filter(column => column.life == :town).sum(column => column.troubles.size)
}

fn Report.is_unchanged(self) -> Bool {
  @columns.all(column => {
    column.troubles.all(trouble => week.start_of(@weekday, trouble).life() == column.life)
  })
}

pub fn Report.headline(self) -> Str {
  claim (result == "Same Troubles as Ever; Everyone Thrilled") == @is_perfect()

  // A headline that speaks of harm or of good has a customer to show for it.
  claim if result == "Town Runs Smoothly, at Some Cost" {
    @has_customer(:torn) or @has_customer(:miserable)
  }

  claim if result == "Diners Blame Breakfast" { @has_customer(:miserable) }
  claim if result == "Toast Does Some Good, Experts Concede" { @has_customer(:delighted) }

  (delighted, miserable) = (@customers_who_are(:delighted), @customers_who_are(:miserable))
  if @is_perfect() { return "Same Troubles as Ever; Everyone Thrilled" }
  if @is_unchanged() { return "Café Opens; Nothing Changes" }
  if miserable > delighted { return "Diners Blame Breakfast" }
  is_anyone_hurt = miserable > 0 or @customers_who_are(:torn) > 0
  if @left_in_town() == 0 and is_anyone_hurt { return "Town Runs Smoothly, at Some Cost" }
  if delighted > 0 { "Toast Does Some Good, Experts Concede" } else { "Mixed Feelings on Toast" }
}

spec fn customers_feeling(cafe: Cafe, mood: Mood) -> Int {
  cafe.weekday.diners().count(life => life != :town and cafe.mood(life) == mood)
}

// Each headline is printed on exactly the days that it's for.
pub proof fn headline_suits_the_day(cafe: Cafe, report: Report) {
  require of_day(cafe) == some(report)

  spec headline = report.headline()
  spec delighted = customers_feeling(cafe, :delighted)
  spec miserable = customers_feeling(cafe, :miserable)
  spec is_perfect = report.is_perfect()
  spec is_unchanged = every trouble: Trouble {
    cafe.is_in(trouble, week.start_of(cafe.weekday, trouble).life())
  }

  spec is_town_clear = every trouble: Trouble { not cafe.is_in(trouble, :town) }
  spec has_cost = is_town_clear and miserable + customers_feeling(cafe, :torn) > 0
  claim (headline == "Same Troubles as Ever; Everyone Thrilled") == cafe.has_no_flaw()
  claim (headline == "Café Opens; Nothing Changes") == (is_unchanged and not is_perfect)
  claim (headline == "Diners Blame Breakfast") == (miserable > delighted and not is_unchanged)
  claim (headline == "Town Runs Smoothly, at Some Cost")
    == (has_cost and miserable <= delighted and not is_unchanged)
  claim (headline == "Toast Does Some Good, Experts Concede")
    == (delighted > 0
      and miserable <= delighted
      and not has_cost
      and not is_perfect
      and not is_unchanged)
  claim (headline == "Mixed Feelings on Toast")
    == (delighted == 0 and miserable == 0 and not has_cost and not is_unchanged)

  customers_are_counted(cafe, report, :delighted)
  customers_are_counted(cafe, report, :miserable)
  customers_are_counted(cafe, report, :torn)
  town_is_counted(cafe, report)
  changes_are_noticed(cafe, report)
  prove cafe.weekday.diners().has(:town)
    and (cafe.weekday.diners().has(:augustus) or cafe.weekday.diners().has(:nell))
  prove if is_perfect { delighted > 0 and miserable == 0 and not has_cost }
}

proof fn customers_are_counted(cafe: Cafe, report: Report, mood: Mood) {
  require of_day(cafe) == some(report)
  claim report.customers_who_are(mood) == customers_feeling(cafe, mood)

  prove report.columns.map(it => it.life != :town and it.mood == mood)
    == cafe.weekday.diners().map(life => life != :town and cafe.mood(life) == mood)
}

proof fn changes_are_noticed(cafe: Cafe, report: Report) {
  require of_day(cafe) == some(report)
  claim report.is_unchanged() == every trouble: Trouble {
    cafe.is_in(trouble, week.start_of(cafe.weekday, trouble).life())
  }

  prove every trouble: Trouble {
    cafe.place_of(trouble) is :lodged(part) and cafe.weekday.diners().has(part.life())
  }

  prove every trouble: Trouble {
    any column in report.columns {
      cafe.is_in(trouble, column.life) and column.troubles.has(trouble)
    }
  }

  prove every column in report.columns {
    every trouble in column.troubles { cafe.is_in(trouble, column.life) }
  }
}

proof fn town_is_counted(cafe: Cafe, report: Report) {
  require of_day(cafe) == some(report)
  claim (report.left_in_town() == 0) == (every trouble: Trouble { not cafe.is_in(trouble, :town) })

  troubles = cafe.troubles_in(:town)
  prove report.columns[0].life == :town
  prove every index in 1..report.columns.size { report.columns[index].life != :town }
  prove report.columns.filter(column => column.life == :town) == [report.columns[0]]
  prove report.left_in_town() == troubles.size
}

pub fn Report.summary(self) -> Text {
  served = "The café served {@servings.with_noun("slice", "slices")} today."
  if @is_perfect() {
    praise = if @servings <= @weekday.par {
      "The cook is speechless."
    } else {
      "The cook says that it can be done in {@weekday.par}."
    }

    return "{served} Every trouble has found a life that needed it. {praise}"
  }

  delighted = @customers_who_are(:delighted)
  customers = @columns.count(column => column.life != :town)
  "{served} It delighted {delighted} of its {customers} customers, and left "
    + "{@left_in_town().with_noun("trouble", "troubles")} in the town."
}

pub fn Report.word_on_order(self) -> Text? {
  order = try week.order_of(@weekday)
  "{wording.order(order)}: the order {if @has_unmet_order { "wasn’t" } else { "was" }} met."
}

pub fn Report.word_on_leftovers(self) -> Text? {
  var sentences = List<Text>()
  if not @taken_home.is_empty() {
    names = @taken_home.map(trouble => Text(trouble.label))
    sentences.push("The pigeon took home {wording.listed(names, "and")}.")
  }

  sentences.append(@strays.map(it => "The pigeon left {it.trouble.label} on {it.part.label}."))
  if sentences.is_empty() { none } else { sentences.join(" ") }
}
