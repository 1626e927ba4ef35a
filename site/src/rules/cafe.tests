pub fn move(edit cafe: Cafe, trouble: Trouble, life: Life) -> Part {
  _ = cafe.scrape(trouble)
  cafe.serve(trouble, life)
}

test "a traffic jam can stop a novel, or halt a rumor" {
  var cafe = Cafe()
  expect move(edit cafe, :jam, :odile) == :chapter
  var other_cafe = Cafe()
  expect move(edit other_cafe, :jam, :bram) == :rumor
}

test "a trouble takes on the flavor of what it was scraped from" {
  var cafe = Cafe()
  expect move(edit cafe, :jam, :nell) == :haul
  expect move(edit cafe, :jam, :augustus) == :rents
  expect move(edit cafe, :jam, :nell) == :interest
}

test "a trouble passes over a part that's taken" {
  var cafe = Cafe()
  expect move(edit cafe, :goose, :bram) == :rumor
  expect move(edit cafe, :jam, :bram) == :walk_home
}

test "a life with no part for a shape refuses it" {
  var cafe = Cafe()
  expect move(edit cafe, :meeting, :nell) fails Refusal.no_room
  expect cafe.slices() == [Slice { trouble: :meeting, flavor: :news }]
}

test "the rack holds three slices, and nothing is scraped or served twice" {
  var cafe = Cafe()
  for trouble in [Trouble.jam, :goose, :pipe] { _ = cafe.scrape(trouble) }
  expect cafe.scrape(:purse) fails Refusal.rack_is_full
  expect cafe.scrape(:jam) fails Refusal.already_on_toast
  _ = cafe.serve(:jam, :bram)
  expect cafe.serve(:jam, :odile) fails Refusal.not_on_toast
  expect cafe.servings == 1
}

test "each day has its own customers" {
  expect Weekday.all.map(day => Life.all.filter(it => not day.diners().has(it))) == [
    [],
    [:asha, :nell],
    [:odile],
    [:odile, :augustus],
    [:tomas],
    [:asha],
    [:bram, :tomas, :asha],
  ]
}

test "each morning has its troubles in town, but for one on Thursday and all six on Saturday" {
  weekday = each(Weekday.all)
  parts: List<Part> = match weekday {
    :thursday => [:rumor, :post_round, :water_main, :taxes, :roof_vote, :lovers_walk]
    :saturday => [:chapter, :haul, :hoard, :watering, :takings, :daydreams]
    else => [:bridge_street, :post_round, :water_main, :taxes, :roof_vote, :lovers_walk]
  }

  expect Cafe(weekday: weekday).places == parts.map(part => Place.lodged(part))
}

test "someone who's away eats nothing" {
  var cafe = Cafe(weekday: :tuesday)
  expect move(edit cafe, :jam, :asha) fails Refusal.away
  expect cafe.place_of(:jam) == :toast(:chores) and cafe.servings == 0
}

test "the pigeon takes a slice to its Monday morning's part, whatever its flavor and the day" {
  var cafe = Cafe(weekday: each(Weekday.all))
  trouble = each(Trouble.all)
  cafe = with_slice(cafe, Slice { trouble, flavor: each(Flavor.all) })
  expect cafe.leftovers() == [trouble]
  cafe.send_homeward(trouble)
  expect cafe.place_of(trouble) == Cafe().place_of(trouble) and cafe.servings == 1
}

test "a slice whose home is taken goes to the town's other part for its shape" {
  var cafe = Cafe()
  _ = cafe.scrape(:goose)
  expect move(edit cafe, :jam, :bram) == :rumor
  expect move(edit cafe, :jam, :town) == :post_round
  cafe.send_homeward(:goose)
  expect cafe.places[..2] == [Place.lodged(:post_round), :lodged(:bridge_street)]
  expect cafe.servings == 3
}

type Step = scrape(Trouble) | serve(Trouble, Life) | move(Trouble, Life)

fn after(steps: [Step], weekday: Weekday = :monday) -> Cafe {
  var cafe = Cafe(weekday: weekday)
  for step in steps {
    _ = match step {
      :scrape(trouble) => cafe.scrape(trouble)
      :serve(trouble, life) => cafe.serve(trouble, life)
      :move(trouble, life) => move(edit cafe, trouble, life)
    } catch Refusal(_) {
      continue
    }
  }

  cafe
}

test "the diners and the rack always hold six troubles, two of each shape" (
  steps: List<Step>,
  weekday: Weekday,
) {
  cafe = after(steps, weekday: weekday)
  shapes = weekday.diners().flat_map(life => cafe.snags(life).map(snag => snag.shape.name))
    + cafe.slices().map(slice => slice.trouble.shape.name)
  expect shapes.sorted() == ["blockage", "blockage", "circle", "circle", "leak", "leak"]
}

test "scraping a trouble off restores the flow" (steps: List<Step>, trouble: Trouble, life: Life) {
  var cafe = after(steps + [Step.scrape(trouble)])
  before = cafe.flow(life)
  _ = cafe.serve(trouble, life) catch Refusal(_) { return }
  _ = cafe.scrape(trouble)
  expect cafe.flow(life) == before
}

// Where each trouble waits while it's out of a life.
fn place_outside(life: Life, trouble: Trouble) -> Place {
  customers_parts: [Part] = [:rumor, :walk_home, :wages, :letters, :favors, :tango]
  :lodged(if life == :town { customers_parts[Int(trouble)] } else { trouble.home })
}

// A day for every way that the six troubles can be in a life or out of it.
pub fn all_days(life: Life, weekday: Weekday = :monday) -> List<Cafe> {
  var days: List<Cafe> = [Cafe { places: Trouble.all.map(it => place_outside(life, it)), weekday }]
  for trouble in Trouble.all {
    with_one_more = days.flat_map(cafe => {
      cafe.openings(trouble, life).map(part => with_place(cafe, trouble, :lodged(part)))
    })

    days.append(with_one_more)
  }

  days
}

// The same day with this slice in the rack, however it came by its flavor.
pub fn with_slice(cafe: Cafe, slice: Slice) -> Cafe {
  with_place(cafe, slice.trouble, :toast(slice.flavor))
}

// A Monday with these troubles in these places, and the others at home.
pub fn monday_with(moved: [(Trouble, Place)], servings: Int = 0) -> Cafe {
  var places = Cafe().places
  for (trouble, place) in moved { places[Int(trouble)] = place }
  Cafe { places, servings }
}

fn with_place(cafe: Cafe, trouble: Trouble, place: Place) -> Cafe {
  var places = cafe.places
  places[Int(trouble)] = place
  Cafe { places, weekday: cafe.weekday }
}

// Each shape's two troubles can be on any two parts that take it, or on one, or on none.
expect all_days(:town).size == 7 * 7 * 7

// The troubles that aren't in this life.
pub fn spare_troubles(cafe: Cafe, life: Life) -> List<Trouble> {
  present = cafe.troubles_in(life)
  Trouble.all.filter(trouble => not present.has(trouble))
}
