// Searches for the fewest landings that reach a goal, by trying with one more slice each time.
import ./board { Board, Menu }
import ./estimate { Estimate }
import ./goals
import ./lives { Part }
import ./troubles { Trouble }
import ./week { Weekday }

pub data Landing { trouble: Trouble, part: Part }

export fn fewest_landings(weekday: Weekday, start: Board) -> List<Landing> {
  menu = Menu(weekday)
  var searches = goals.of_day(weekday).map(goal => Search { estimate: Estimate(menu, goal) })
  var slices = 0
  loop {
    for edit search in searches {
      if search.way_within(menu, start, slices) is some(way) { return way }
    }

    slices += 1
  }
}

// The search for one goal. `too_few` has a number of slices that wasn't enough from each board.
type Search { estimate: Estimate, too_few: Map<Board, Int> = Map() }

fn Search.way_within(edit self, menu: Menu, board: Board, slices: Int) -> List<Landing>? {
  claim terminates
  decreases max(slices + 1, 0)

  needed = @estimate.at(board)
  if needed > slices { return none }
  if needed == 0 { return [] }
  if @too_few.get(board) is some(tried) and tried >= slices { return none }
  for trouble in Trouble.all {
    for route in menu.routes_from(trouble, board.place_of(trouble)) {
      if not board.allows(trouble, route) { continue }
      if @way_within(menu, board.after(trouble, route.part), slices - 1) is some(rest) {
        return [Landing { trouble, part: route.part }] + rest
      }
    }
  }

  @too_few[board] = slices
  none
}
