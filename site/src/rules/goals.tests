fn described(goal: Goal) -> Text {
  goal.snags.map(it => "{it.part.name} {it.shape.name}").join(", ")
}

test "Monday has two goals, which swap the shapes on the reviews and the rumor" {
  rest = "letters leak, favors circle, hoard leak, interest blockage"
  expect of_day(:monday).map(described)
    == ["reviews blockage, rumor circle, {rest}", "reviews circle, rumor blockage, {rest}"]
}

test "every day has a goal" {
  expect Weekday.all.map(weekday => of_day(weekday).size) == [2, 12, 1, 1, 1, 2, 1]
}
