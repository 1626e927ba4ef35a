// What's proved of the paper as a whole, and how. None of this is built into the page.
part of report

// A day is never called perfect while a customer who's in has no trouble, or the town has any.
pub proof fn perfect_day_is_earned(cafe: Cafe, life: Life) {
  claim if of_day(cafe) is some(report)
      and report.is_perfect()
      and (life != :town or fussy.is_fussy(:town)) {
    (any trouble: Trouble { cafe.is_in(trouble, life) })
      == (life != :town and not is_away(cafe.weekday, life))
  }

  fussy.town_wants_no_trouble(cafe)
}

// Closing up always brings out a paper. If there were leftovers, it doesn't call the day perfect.
pub proof fn closing_prints_a_paper(cafe: Cafe, closed: Cafe) {
  require closing.is_cleared(closed, cafe)
  claim if of_day(closed) returns paper { paper is not none }
  claim if cafe.has_leftovers() and fussy.is_fussy(:town) and of_day(closed) is some(report) {
    not report.is_perfect()
  }

  perfect_day_is_earned(closed, :town)
}

spec fn Report.has_customer(self, mood: Mood) -> Bool {
  any column in @columns { column.life != :town and column.mood == mood }
}

spec fn customers_feeling(cafe: Cafe, mood: Mood) -> Int {
  cafe.weekday.diners().count(life => life != :town and cafe.mood(life) == mood)
}

// Each headline is printed on exactly the days that it's for.
pub proof fn headline_suits_the_day(cafe: Cafe, report: Report) {
  require of_day(cafe) == some(report)

  spec headline = report.headline()
  spec delighted = customers_feeling(cafe, :delighted)
  spec miserable = customers_feeling(cafe, :miserable)
  spec is_perfect = report.is_perfect()
  spec is_unchanged = every trouble: Trouble {
    cafe.is_in(trouble, week.start_of(cafe.weekday, trouble).life())
  }

  spec is_town_clear = every trouble: Trouble { not cafe.is_in(trouble, :town) }
  spec has_cost = is_town_clear and miserable + customers_feeling(cafe, :torn) > 0
  claim (headline == :everyone_thrilled) == is_perfect
  claim is_perfect == cafe.has_no_flaw()
  claim (headline == :nothing_changes) == (is_unchanged and not is_perfect)
  claim (headline == :breakfast_blamed) == (miserable > delighted and not is_unchanged)
  claim (headline == :smooth_at_a_cost)
    == (has_cost and miserable <= delighted and not is_unchanged)
  claim (headline == :some_good)
    == (delighted > 0
      and miserable <= delighted
      and not has_cost
      and not is_perfect
      and not is_unchanged)
  claim (headline == :mixed_feelings)
    == (delighted == 0 and miserable == 0 and not has_cost and not is_unchanged)

  // Each thing that the headline goes by is the same in the report as in the café.
  customers_are_counted(cafe, report, :delighted)
  customers_are_counted(cafe, report, :miserable)
  customers_are_counted(cafe, report, :torn)
  town_is_counted(cafe, report)
  changes_are_noticed(cafe, report)
  prove cafe.weekday.diners().has(:town)
    and (cafe.weekday.diners().has(:augustus) or cafe.weekday.diners().has(:nell))
  prove if is_perfect { delighted > 0 and miserable == 0 and not has_cost }
}

// So that holds of the paper at closing too, which only adds the leftovers to the day's.
pub proof fn leftovers_make_no_headline(
  today: Report,
  taken_home: List<Trouble>,
  strays: List<Stray>,
) {
  claim Report { ..today, taken_home, strays }.headline() == today.headline()
}

proof fn customers_are_counted(cafe: Cafe, report: Report, mood: Mood) {
  require of_day(cafe) == some(report)
  claim report.customers_who_are(mood) == customers_feeling(cafe, mood)
}

proof fn changes_are_noticed(cafe: Cafe, report: Report) {
  require of_day(cafe) == some(report)
  claim report.is_unchanged() == every trouble: Trouble {
    cafe.is_in(trouble, week.start_of(cafe.weekday, trouble).life())
  }

  prove every trouble: Trouble {
    cafe.place_of(trouble) is :lodged(part) and cafe.weekday.diners().has(part.life())
  }

  prove every trouble: Trouble {
    any column in report.columns {
      cafe.is_in(trouble, column.life) and column.troubles.has(trouble)
    }
  }

  prove every column in report.columns {
    every trouble in column.troubles { cafe.is_in(trouble, column.life) }
  }
}

proof fn town_is_counted(cafe: Cafe, report: Report) {
  require of_day(cafe) == some(report)
  claim (report.left_in_town() == 0) == (every trouble: Trouble { not cafe.is_in(trouble, :town) })

  prove report.columns[0].life == :town
  prove every index in 1..report.columns.size { report.columns[index].life != :town }
  prove report.columns.filter(column => column.life == :town) == [report.columns[0]]
}
