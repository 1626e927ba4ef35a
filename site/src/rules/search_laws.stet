// Why no way is shorter than the one that the search finds. None of this is built into the page.
part of search

// No moves that a player could make from this board give a perfect day in fewer slices.
pub spec fn is_no_longer(slices: Int, weekday: Weekday, start: Board) -> Bool {
  every cafe: Cafe {
    every way: List<Move> {
      if cafe.weekday == weekday and Board.of(cafe) == start and moves.makes_perfect(way, cafe) {
        slices <= moves.slices_in(way)
      }
    }
  }
}

// No landings that the board allows can reach the goal with this many slices.
spec fn needs_more(menu: Menu, goal: Goal, board: Board, slices: Int) -> Bool {
  if slices < 0 { return true }
  (any trouble: Trouble { not goal.wants(trouble, board.place_of(trouble)) })
    and every trouble: Trouble {
      every route in menu.routes_from(trouble, board.place_of(trouble)) {
        if board.allows(trouble, route) {
          needs_more(menu, goal, board.after(trouble, route.part), slices - 1)
        }
      }
    }
}

spec fn all_fall_short(
  menu: Menu,
  goal: Goal,
  board: Board,
  trouble: Trouble,
  routes: [Route],
  slices: Int,
) -> Bool {
  every route in routes {
    if board.allows(trouble, route) {
      needs_more(menu, goal, board.after(trouble, route.part), slices - 1)
    }
  }
}

spec fn Search.is_right(self, menu: Menu) -> Bool {
  @estimate.is_settled(menu, @goal)
    and every board, slices in @too_few { needs_more(menu, @goal, board, slices) }
}

proof fn estimate_is_safe(guess: Estimate, menu: Menu, goal: Goal, board: Board, slices: Int) {
  require guess.is_settled(menu, goal), board.is_sound(), guess.at(board) > slices
  claim needs_more(menu, goal, board, slices)
  decreases max(slices + 1, 0)

  if slices < 0 { return }
  if every trouble: Trouble { goal.wants(trouble, board.place_of(trouble)) } {
    estimate.is_zero_at_the_goal(guess, menu, goal, board)
  }

  prove every trouble: Trouble {
    every route in menu.routes_from(trouble, board.place_of(trouble)) {
      if board.allows(trouble, route) {
        needs_more(menu, goal, board.after(trouble, route.part), slices - 1)
      }
    }
  } by {
    estimate.falls_by_one_at_most(guess, menu, goal, board, trouble, route)
    estimate_is_safe(guess, menu, goal, board.after(trouble, route.part), slices - 1)
  }
}

// It's the same board, but that some troubles may have been scraped off.
spec fn is_scraped_from(scraped: Board, board: Board) -> Bool {
  every trouble: Trouble {
    scraped.place_of(trouble) == board.place_of(trouble)
      or scraped.place_of(trouble) == :toast(flavor_at(board.place_of(trouble)))
  }
}

proof fn scraping_allows_no_more(scraped: Board, board: Board, trouble: Trouble, route: Route) {
  require is_scraped_from(scraped, board), scraped.allows(trouble, route)
  claim board.allows(trouble, route)
  claim is_scraped_from(scraped.after(trouble, route.part), board.after(trouble, route.part))
}

// Neither scraping early nor having fewer slices can help.
proof fn scraping_gains_nothing(
  menu: Menu,
  goal: Goal,
  board: Board,
  slices: Int,
  scraped: Board,
  fewer: Int,
) {
  require needs_more(menu, goal, board, slices), is_scraped_from(scraped, board), fewer <= slices
  claim needs_more(menu, goal, scraped, fewer)
  decreases max(fewer + 1, 0)

  if fewer < 0 { return }
  prove every trouble: Trouble {
    every route in menu.routes_from(trouble, scraped.place_of(trouble)) {
      if scraped.allows(trouble, route) {
        needs_more(menu, goal, scraped.after(trouble, route.part), fewer - 1)
      }
    }
  } by {
    prove menu.routes_from(trouble, board.place_of(trouble)).has(route)
    scraping_allows_no_more(scraped, board, trouble, route)
    (later, scraped_later) = (board.after(trouble, route.part), scraped.after(trouble, route.part))
    scraping_gains_nothing(menu, goal, later, slices - 1, scraped_later, fewer - 1)
  }
}

// A slice that the café serves makes one of the board's landings.
proof fn serving_is_a_landing(menu: Menu, cafe: Cafe, trouble: Trouble, life: Life, later: Cafe) {
  require menu.weekday == cafe.weekday, moves.after(cafe, :serve(trouble, life)) == some(later)

  spec board = Board.of(cafe)
  claim any route in menu.routes_from(trouble, board.place_of(trouble)) {
    board.allows(trouble, route)
      and is_scraped_from(Board.of(later), board.after(trouble, route.part))
  }

  routes = menu.routes_from(trouble, board.place_of(trouble))
  prove later.place_of(trouble) is :lodged(part) and any route in routes { route.part == part }
  if routes.first_where(it => later.place_of(trouble) == :lodged(it.part)) is some(route) {
    prove every rival in route.rivals { not cafe.has_room(trouble, rival) }
    prove every other: Trouble {
      (other == trouble or making_way(board.place_of(other), route.part) is :toast(_))
        == (cafe.place_of(other) is :toast(_))
    }

    prove Trouble.all.count(other => cafe.place_of(other) is :toast(_)) <= 3
    prove every rival in route.rivals {
      any other: Trouble { other != trouble and board.place_of(other) == :lodged(rival) }
    }

    prove board.allows(trouble, route)
    prove is_scraped_from(Board.of(later), board.after(trouble, route.part))
  }
}

// Whatever a player does, the goal is nearer by no more than the slices that they've served.
proof fn playing_is_no_quicker(menu: Menu, goal: Goal, cafe: Cafe, way: [Move], slices: Int) {
  require menu.weekday == cafe.weekday, needs_more(menu, goal, Board.of(cafe), slices)
  require moves.slices_in(way) <= slices
  claim if moves.played(cafe, way) is some(later) {
    needs_more(menu, goal, Board.of(later), slices - moves.slices_in(way))
  }

  last = way.last() else return
  earlier = way[..way.size - 1]
  playing_is_no_quicker(menu, goal, cafe, earlier, slices)
  moves.keeps_the_weekday(cafe, earlier)
  before = moves.played(cafe, earlier) else return
  later = moves.after(before, last) else return
  (board, left) = (Board.of(before), slices - moves.slices_in(earlier))
  match last {
    :scrape(_) => scraping_gains_nothing(menu, goal, board, left, Board.of(later), left)
    :serve(trouble, life) => {
      serving_is_a_landing(menu, before, trouble, life, later)
      route = menu.routes_from(trouble, board.place_of(trouble)).first_where(it => {
        board.allows(trouble, it)
          and is_scraped_from(Board.of(later), board.after(trouble, it.part))
      }) else return

      scraping_gains_nothing(
        menu,
        goal,
        board.after(trouble, route.part),
        left - 1,
        Board.of(later),
        left - 1,
      )
    }
  }
}

proof fn no_way_is_shorter(menu: Menu, targets: [Goal], cafe: Cafe, way: [Move], slices: Int) {
  require menu.weekday == cafe.weekday, moves.makes_perfect(way, cafe)
  require every goal in targets { needs_more(menu, goal, Board.of(cafe), slices - 1) }
  require goals.are_all(targets, cafe.weekday)
  claim moves.slices_in(way) >= slices

  if moves.slices_in(way) >= slices { return }
  later = moves.played(cafe, way) else return
  moves.keeps_the_weekday(cafe, way)
  goal = targets.first_where(it => it.is_met_by(later)) else return
  playing_is_no_quicker(menu, goal, cafe, way, slices - 1)
}

proof fn all_ways_are_longer(menu: Menu, targets: [Goal], start: Board, slices: Int) {
  require goals.are_all(targets, menu.weekday)
  require every goal in targets { needs_more(menu, goal, start, slices - 1) }
  claim is_no_longer(slices, menu.weekday, start)

  prove every cafe: Cafe {
    every way: List<Move> {
      if cafe.weekday == menu.weekday
          and Board.of(cafe) == start
          and moves.makes_perfect(way, cafe) {
        slices <= moves.slices_in(way)
      }
    }
  } by {
    no_way_is_shorter(menu, targets, cafe, way, slices)
  }
}
