// Searches for the fewest landings that reach a goal, by trying with one more slice each time.
import ./board { Board, Menu, Route, flavor_at, making_way }
import ./cafe { Cafe }
import ./estimate { Estimate }
import ./goals { Goal }
import ./lives { Life, Part }
import ./moves { Move }
import ./troubles { Trouble }
import ./week { Weekday }

part search_laws

pub data Landing { trouble: Trouble, part: Part }

export fn fewest_landings(weekday: Weekday, start: Board) -> List<Landing> {
  require start.is_sound()
  claim is_no_longer(result.size, weekday, start)

  menu = Menu(weekday)
  targets = goals.of_day(weekday)
  var searches = targets.map(goal => Search { goal, estimate: Estimate(menu, goal) })
  var slices = 0
  loop {
    invariant every at, search in searches { search.goal == targets[at] and search.is_right(menu) }

    // Every goal has been tried with fewer slices, so the first way that's found is a shortest.
    invariant every goal in targets { needs_more(menu, goal, start, slices - 1) }

    for index in 0..searches.size {
      invariant every at, search in searches {
        search.goal == targets[at] and search.is_right(menu)
      }

      invariant every goal in targets[..index] { needs_more(menu, goal, start, slices) }

      if searches[index].way_within(menu, start, slices) is some(way) {
        proof all_ways_are_longer(menu, targets, start, slices)
        return way
      }
    }

    slices += 1
  }
}

// The search for one goal. `too_few` has a number of slices that wasn't enough from each board.
type Search { goal: Goal, estimate: Estimate, too_few: Map<Board, Int> = Map() }

fn Search.way_within(edit self, menu: Menu, board: Board, slices: Int) -> List<Landing>? {
  proved require @is_right(menu), board.is_sound()
  claim @is_right(menu) and identical(@goal, old @goal)
  claim if result is some(way) {
    way.size <= slices
  } else {
    needs_more(menu, @goal, board, slices)
  }

  claim terminates
  decreases max(slices + 1, 0)

  needed = @estimate.at(board)
  if needed > slices {
    proof estimate_is_safe(@estimate, menu, @goal, board, slices)
    return none
  }

  if needed == 0 { return [] }
  if @too_few.get(board) is some(tried) and tried >= slices {
    proof scraping_gains_nothing(menu, @goal, board, tried, board, slices)
    return none
  }

  proof estimate_is_safe(@estimate, menu, @goal, board, 0)
  for index, trouble in Trouble.all {
    invariant @is_right(menu) and identical(@goal, old @goal)
    invariant every tried in Trouble.all[..index] {
      all_fall_short(
        menu,
        @goal,
        board,
        tried,
        menu.routes_from(tried, board.place_of(tried)),
        slices,
      )
    }

    routes = menu.routes_from(trouble, board.place_of(trouble))
    for at, route in routes {
      invariant @is_right(menu) and identical(@goal, old @goal)
      invariant all_fall_short(menu, @goal, board, trouble, routes[..at], slices)

      if not board.allows(trouble, route) { continue }
      if @way_within(menu, board.after(trouble, route.part), slices - 1) is some(rest) {
        return [Landing { trouble, part: route.part }] + rest
      }
    }
  }

  @too_few[board] = slices
  none
}
