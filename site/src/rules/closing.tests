import ./cafe { Place, move }
import ./lives { Part }
import ./week { Weekday }

fn slices_to_go(cafe: Cafe) -> Int { slices_in(cook.shortest_way(cafe)) }

fn with_leftovers(cafe: Cafe, troubles: [Trouble]) -> Cafe {
  var later = copy cafe
  for trouble in troubles { _ = later.scrape(trouble) }
  later
}

test "with an empty rack, closing up changes nothing" {
  cafe = Cafe(weekday: each(Weekday.all))
  expect cleared(cafe) == cafe
}

test "leftovers go home, even where serving them to the pigeon would put them next door" {
  cafe = with_leftovers(Cafe(weekday: :saturday), [:purse, :goose, :pipe])
  closed = cleared(cafe)
  parts: List<Part> = [:chapter, :post_round, :water_main, :taxes, :takings, :daydreams]
  expect Trouble.all.map(it => closed.place_of(it)) == parts.map(it => Place.lodged(it))
  expect closed.servings == 3
  expect fed_to_pigeon(cafe).place_of(:goose) == :lodged(:bridge_street)
}

test "closing up can't be used to beat Saturday's par" {
  var cafe = Cafe(weekday: :saturday)
  _ = move(edit cafe, :jam, :nell)
  _ = cafe.scrape(:goose)
  expect 2 + slices_to_go(sent_homeward(cafe)) == 8

  closed = cleared(cafe)
  expect closed.place_of(:goose) == :lodged(:bridge_street) and closed.servings == 2
  expect 2 + slices_to_go(closed) >= 9
}

test "from a muddled day, closing up moves just the leftovers, and is no shortcut" {
  set_time_limit(4m)
  cafe = cook.after_random_moves(each(Weekday.all), each(0..5))
  closed = cleared(cafe)
  for trouble in Trouble.all {
    if cafe.place_of(trouble) is :toast(_) {
      expect closed.troubles_in(:town).has(trouble)
    } else {
      expect closed.place_of(trouble) == cafe.place_of(trouble)
    }
  }

  expect closed.servings == cafe.servings + cafe.slices().size
  expect closed.servings + slices_to_go(closed) >= cafe.servings + slices_to_go(cafe)
}
