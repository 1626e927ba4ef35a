fn headline_after(meals: [(Trouble, Life)], weekday: Weekday = :monday) -> Text {
  var cafe = Cafe(weekday: weekday)
  for (trouble, life) in meals {
    _ = cafe.scrape(trouble)
    _ = cafe.serve(trouble, life)
  }

  report = of_day(cafe) else panic("every slice was eaten")
  copy report.headline().text
}

test "the headline follows the day" {
  expect headline_after([]) == "Café Opens; Nothing Changes"
  expect headline_after([(:jam, :odile)]) == "Mixed Feelings on Toast"
  expect headline_after([(:jam, :bram)]) == "Toast Does Some Good, Experts Concede"
  expect headline_after([(:jam, :bram), (:pipe, :odile), (:meeting, :asha)])
    == "Diners Blame Breakfast"
  expect headline_after([
    (:jam, :bram), (:goose, :nell), (:pipe, :tomas), (:purse, :augustus), (:meeting, :odile),
    (:carousel, :asha),
  ]) == "Town Runs Smoothly, at Some Cost"
}

test "the paper speaks of no cost if nobody is worse off" {
  // This delights the town and four customers, and leaves Asha and Nell as ever.
  expect headline_after([
    (:jam, :tomas), (:goose, :odile), (:pipe, :tomas), (:purse, :augustus), (:meeting, :augustus),
    (:carousel, :bram),
  ]) == "Toast Does Some Good, Experts Concede"
}

test "nothing changes while each trouble is in the life where it began the day" {
  unchanged = "Café Opens; Nothing Changes"
  expect Weekday.all.all(weekday => headline_after([], weekday: weekday) == unchanged)

  // All six are in the town, but the jam didn't begin there.
  expect headline_after([(:jam, :town)], weekday: :thursday) == "Mixed Feelings on Toast"

  // The goose comes back to another part of Nell's life.
  expect headline_after([(:goose, :bram), (:goose, :nell)], weekday: :saturday) == unchanged
}

test "a perfect day that took longer is told its own par" {
  (weekday, par) = each((Weekday.monday, 8), (Weekday.tuesday, 6), (Weekday.sunday, 11))
  columns = weekday.diners().map(life => Column { life, mood: :delighted, troubles: [] })
  report = Report { weekday, columns, servings: par }
  expect report.summary().ends_with("The cook is speechless.")
  expect Report { ..report, servings: par + 1 }.summary().ends_with("it can be done in {par}.")
}

// What a reader takes from the pigeon's line: each trouble that it names, and where that now is.
fn read_leftovers(words: Str) -> List<(Trouble, cafe.Place)> {
  words.split_text("The pigeon ").list().flat_map(sentence => {
    Trouble.all.filter(trouble => sentence.contains(trouble.label)).map(trouble => {
      if sentence.starts_with("took home") { return (trouble, Cafe().place_of(trouble)) }
      part = Life.town.parts()
        .first_where(it => sentence.trim() == "left {trouble.label} on {it.label}.")
      (trouble, :lodged(part else panic("it names no part of the town")))
    })
  })
}

test "however the town is left, the paper has each leftover where it is, and those at home first" {
  for closed in cafe.all_days(:town) {
    leftovers = Trouble.all.filter(trouble => closed.troubles_in(:town).has(trouble))
    if leftovers.size > cafe.rack_size { continue }
    words = of_closing(closed, leftovers)?.word_on_leftovers() else ""
    is_astray = leftovers.map(trouble => closed.place_of(trouble) != Cafe().place_of(trouble))
    expect read_leftovers(words)
      == leftovers
        .sorted_by(trouble => closed.place_of(trouble) != Cafe().place_of(trouble))
        .map(trouble => (trouble, closed.place_of(trouble)))
    expect words.starts_with("The pigeon took home") == is_astray.has(false)
    expect words.contains("took home") == is_astray.has(false)
  }
}
