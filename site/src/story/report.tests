fn headline_after(meals: [(Trouble, Life)]) -> Text {
  var cafe = Cafe()
  for (trouble, life) in meals {
    _ = cafe.scrape(trouble)
    _ = cafe.serve(trouble, life)
  }

  report = of_day(cafe) else panic("every slice was eaten")
  copy report.headline()
}

test "the headline follows the day" {
  expect headline_after([]) == "Café Opens; Nothing Changes"
  expect headline_after([(:jam, :odile)]) == "Mixed Feelings on Toast"
  expect headline_after([(:jam, :bram)]) == "Toast Does Some Good, Experts Concede"
  expect headline_after([(:jam, :bram), (:pipe, :odile), (:meeting, :asha)])
    == "Diners Blame Breakfast"
  expect headline_after([
    (:jam, :bram), (:goose, :nell), (:pipe, :tomas), (:purse, :augustus), (:meeting, :odile),
    (:carousel, :asha),
  ]) == "Town Runs Smoothly, at Some Cost"
}

test "the paper speaks of no cost if nobody is worse off" {
  // This delights the town and four customers, and leaves Asha and Nell as ever.
  expect headline_after([
    (:jam, :tomas), (:goose, :odile), (:pipe, :tomas), (:purse, :augustus), (:meeting, :augustus),
    (:carousel, :bram),
  ]) == "Toast Does Some Good, Experts Concede"
}

test "a perfect day that took longer is told the par" {
  columns = Life.all.map(life => Column { life, mood: :delighted, troubles: [] })
  expect Report { columns, servings: 9 }.summary().ends_with("it can be done in 8.")
}
