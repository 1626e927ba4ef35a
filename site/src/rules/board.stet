// The day as the cook thinks it through, a slice at a time.
//
// Scraping early gains nothing, so here a trouble is only scraped off just before it's served, or
// just before another one lands in its place.
import ./cafe { Cafe, Place, rack_size }
import ./lives { Flavor, Part }
import ./troubles { Slice, Trouble }
import ./week { Weekday, is_away }

// Where each trouble is, in the order of Trouble's table.
pub data Board { places: [Place; 6] }

// A part that a slice could land on. It only does if its rivals, the closer matches, are all taken.
pub data Route { part: Part, rivals: List<Part> }

pub fn Board.of(cafe: Cafe) -> Board {
  claim every trouble: Trouble { result.place_of(trouble) == cafe.place_of(trouble) }

  var places = [Place.toast(:money); 6]
  for trouble in Trouble.all { places[Int(trouble)] = cafe.place_of(trouble) }
  Board { places }
}

pub fn Board.place_of(self, trouble: Trouble) -> Place { @places[Int(trouble)] }

pub fn fits(trouble: Trouble, place: Place) -> Bool {
  place is not :lodged(part) or part.takes(trouble.shape)
}

pub fn Board.is_sound(self) -> Bool {
  claim result == every trouble: Trouble { fits(trouble, @place_of(trouble)) }

  Trouble.all.all(trouble => fits(trouble, @place_of(trouble)))
}

// What a trouble tastes of, or would if it were scraped off.
pub fn flavor_at(place: Place) -> Flavor {
  match place {
    :lodged(part) => part.flavor
    :toast(flavor) => flavor
  }
}

// Where a trouble is once another has landed on this part.
pub fn making_way(place: Place, part: Part) -> Place {
  if place == :lodged(part) { :toast(part.flavor) } else { place }
}

// The closer matches are all taken, and the rack can hold what has to be scraped off first.
pub fn Board.allows(self, trouble: Trouble, route: Route) -> Bool {
  route.rivals.all(
    rival => Trouble.all.any(it => it != trouble and @place_of(it) == :lodged(rival))
  )
    and Trouble.all.count(it => {
      it == trouble or making_way(@place_of(it), route.part) is :toast(_)
    }) <= rack_size
}

pub fn Board.after(self, trouble: Trouble, part: Part) -> Board {
  claim every other: Trouble {
    result.place_of(other)
      == (if other == trouble { Place.lodged(part) } else { making_way(@place_of(other), part) })
  }

  var places = @places
  for edit place in places { place = making_way(place, part) }
  places[Int(trouble)] = :lodged(part)
  Board { places }
}

// Each slice's routes on one day, by trouble and then by flavor.
pub type Menu { pub readonly weekday: Weekday, routes: List<List<List<Route>>> }
  claim @routes.size == 6 and every row in @routes { row.size == 4 }
  claim every trouble: Trouble {
    every flavor: Flavor {
      are_routes(@routes[Int(trouble)][Int(flavor)], @weekday, Slice { trouble, flavor })
    }
  }

pub fn Menu.new(weekday: Weekday) -> Menu {
  claim result.weekday == weekday

  Menu {
    weekday,
    routes: Trouble.all.map(trouble => {
      Flavor.all.map(flavor => find_routes(weekday, Slice { trouble, flavor }))
    }),
  }
}

pub fn Menu.routes_from(self, trouble: Trouble, place: Place) -> [Route] {
  claim are_routes(result, @weekday, Slice { trouble, flavor: flavor_at(place) })

  @routes[Int(trouble)][Int(flavor_at(place))]
}

// No part that the slice could land on is left out, and no rival is made up.
pub spec fn are_routes(routes: [Route], weekday: Weekday, slice: Slice) -> Bool {
  (every part: Part {
    if part.takes(slice.trouble.shape) and not is_away(weekday, part.life()) {
      any route in routes { route.part == part }
    }
  })
    and every route in routes {
      route.part.takes(slice.trouble.shape) and every rival in route.rivals {
        rival.takes(slice.trouble.shape) and is_rival(slice, rival, route.part)
      }
    }
}

fn find_routes(weekday: Weekday, slice: Slice) -> List<Route> {
  claim are_routes(result, weekday, slice)

  parts = Part.all.filter(it => it.takes(slice.trouble.shape) and not is_away(weekday, it.life()))
  prove every part: Part {
    parts.has(part) == (part.takes(slice.trouble.shape) and not is_away(weekday, part.life()))
  }

  parts.map(part => route_to(slice, part, parts))
}

fn route_to(slice: Slice, part: Part, parts: [Part]) -> Route {
  claim result.part == part
  claim every rival in result.rivals { parts.has(rival) and is_rival(slice, rival, part) }

  Route { part, rivals: parts.filter(it => is_rival(slice, it, part)) }
}

fn is_rival(slice: Slice, other: Part, part: Part) -> Bool {
  other.life() == part.life()
    and (slice.distance_to(other), Int(other)) < (slice.distance_to(part), Int(part))
}
