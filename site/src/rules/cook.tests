import random
import ./lives { Life }
import ./troubles { Trouble }
import ./week { Weekday }

fn slices_to_go(cafe: Cafe) -> Int { slices_in(shortest_way(cafe)) }

// Asks again after each move, as a player does, and returns the slices that were served.
fn follow_the_cook(cafe: Cafe) -> Int {
  var later = cafe
  stated = slices_to_go(cafe)
  loop {
    (way, served) = (shortest_way(later), later.servings - cafe.servings)
    expect slices_in(way) == stated - served
    expect way.is_empty() == later.is_perfect()
    move = way.first() else return served
    later = after(later, move) else panic("the cook's move was refused")
  }
}

test "from each morning, following the cook makes a perfect day in par" {
  set_time_limit(120s)
  weekday = each(Weekday.all)
  expect follow_the_cook(Cafe(weekday: weekday)) == weekday.par
}

fn every_move() -> List<Move> {
  Trouble.all.flat_map(it => [Move.scrape(it)] + Life.all.map(life => Move.serve(it, life)))
}

pub fn after_random_moves(weekday: Weekday, seed: Int) -> Cafe {
  var dice = random.new(u64(seed)), cafe = Cafe(weekday: weekday)
  for _ in 0..30 {
    choices = every_move().filter_map(move => after(cafe, move))
    cafe = choices[dice.below(choices.size)]
  }

  cafe
}

// If this holds everywhere, the cook's figure is the true one. slow/every_day.stet tries far more.
test "from a muddled day, the cook sees it through, and no other move leads to a shorter way" {
  set_time_limit(4m)
  weekday = each(Weekday.all)
  cafe = after_random_moves(weekday, each(0..5))
  stated = slices_to_go(cafe)
  expect follow_the_cook(cafe) == stated
  for move in every_move() {
    later = after(cafe, move) else continue
    expect slices_in([move]) + slices_to_go(later) >= stated
  }
}

test "the cook can start from a full rack" {
  var day = Cafe()
  for move in shortest_way(day) { day = after(day, move) else panic("it was refused") }

  // These each taste of the part that they've left, so they can go straight back.
  for trouble in [Trouble.jam, :pipe, :carousel] { _ = day.scrape(trouble) }
  expect day.is_rack_full() and follow_the_cook(day) == 3
}
