// Why the estimate is never too high. None of this is built into the page.
part of estimate

pub spec fn Estimate.is_settled(self, menu: Menu, goal: Goal) -> Bool {
  opaque

  (@blockages.first == :jam and @blockages.second == :goose and @blockages.is_settled(menu, goal))
    and (@leaks.first == :pipe and @leaks.second == :purse and @leaks.is_settled(menu, goal))
    and (@circles.first == :meeting
      and @circles.second == :carousel
      and @circles.is_settled(menu, goal))
}

spec fn Pair.is_settled(self, menu: Menu, goal: Goal) -> Bool {
  every one: Place {
    every other: Place {
      if fits(@first, one) and fits(@second, other) {
        @is_no_more(menu, goal, one, other, @from(one, other))
      }
    }
  }
}

// It's no more than 0 at the goal, than the figure after a scrape, or than 1 and the figure after
// a landing.
spec fn Pair.is_no_more(
  self,
  menu: Menu,
  goal: Goal,
  one: Place,
  other: Place,
  slices: Int,
) -> Bool {
  (if goal.wants(@first, one) and goal.wants(@second, other) { slices <= 0 })
    and slices <= @from(:toast(flavor_at(one)), other)
    and slices <= @from(one, :toast(flavor_at(other)))
    and (every route in menu.routes_from(@first, one) {
      if may_be_taken(route.rivals, other) {
        slices <= 1 + @from(:lodged(route.part), making_way(other, route.part))
      }
    })
    and every route in menu.routes_from(@second, other) {
      if may_be_taken(route.rivals, one) {
        slices <= 1 + @from(making_way(one, route.part), :lodged(route.part))
      }
    }
}

pub proof fn is_zero_at_the_goal(estimate: Estimate, menu: Menu, goal: Goal, board: Board) {
  require estimate.is_settled(menu, goal), board.is_sound()
  require every trouble: Trouble { goal.wants(trouble, board.place_of(trouble)) }
  claim estimate.at(board) == 0
}

pub proof fn falls_by_one_at_most(
  estimate: Estimate,
  menu: Menu,
  goal: Goal,
  board: Board,
  trouble: Trouble,
  route: Route,
) {
  require estimate.is_settled(menu, goal), board.is_sound()
  require menu.routes_from(trouble, board.place_of(trouble)).has(route),
    board.allows(trouble, route)
  claim estimate.at(board) <= 1 + estimate.at(board.after(trouble, route.part))

  pair_falls(estimate.blockages, menu, goal, board, trouble, route)
  pair_falls(estimate.leaks, menu, goal, board, trouble, route)
  pair_falls(estimate.circles, menu, goal, board, trouble, route)
}

proof fn pair_falls(
  pair: Pair,
  menu: Menu,
  goal: Goal,
  board: Board,
  trouble: Trouble,
  route: Route,
) {
  require pair.is_settled(menu, goal),
    troubles.are_a_pair(pair.first, pair.second),
    board.is_sound()
  require menu.routes_from(trouble, board.place_of(trouble)).has(route),
    board.allows(trouble, route)

  spec cost = if trouble.shape == pair.first.shape { 1 } else { 0 }
  claim pair.at(board) <= cost + pair.at(board.after(trouble, route.part))

  (one, other) = (board.place_of(pair.first), board.place_of(pair.second))
  prove pair.is_no_more(menu, goal, one, other, pair.from(one, other))
  if trouble == pair.first {
    rivals_may_be_taken(menu, board, trouble, pair.second, route)
  } else if trouble == pair.second {
    rivals_may_be_taken(menu, board, trouble, pair.first, route)
  }
}

proof fn rivals_may_be_taken(
  menu: Menu,
  board: Board,
  trouble: Trouble,
  partner: Trouble,
  route: Route,
) {
  require troubles.are_a_pair(trouble, partner), board.is_sound()
  require menu.routes_from(trouble, board.place_of(trouble)).has(route),
    board.allows(trouble, route)
  claim may_be_taken(route.rivals, board.place_of(partner))
}
