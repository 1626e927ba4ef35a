// The day as the cook thinks it through, a slice at a time.
//
// Scraping early gains nothing, so here a trouble is only scraped off just before it's served, or
// just before another one lands in its place.
import ./cafe { Cafe, Place, rack_size }
import ./lives { Current, Part }
import ./troubles { Slice, Trouble }
import ./week { Weekday, is_away }

// Where each trouble is, in the order of Trouble's table.
pub data Board { places: [Place; 6] }

// A part that a slice could land on. It only does if its rivals, the closer matches, are all taken.
pub data Route { part: Part, rivals: List<Part> }

pub fn Board.of(cafe: Cafe) -> Board {
  var places = [Place.toast(:money); 6]
  for trouble in Trouble.all { places[Int(trouble)] = cafe.place_of(trouble) }
  Board { places }
}

pub fn Board.place_of(self, trouble: Trouble) -> Place { @places[Int(trouble)] }

// What a trouble tastes of, or would if it were scraped off.
pub fn flavor_at(place: Place) -> Current {
  match place {
    :lodged(part) => part.current
    :toast(flavor) => flavor
  }
}

// Where a trouble is once another has landed on this part.
pub fn making_way(place: Place, part: Part) -> Place {
  if place == :lodged(part) { :toast(part.current) } else { place }
}

pub fn Board.allows(self, trouble: Trouble, route: Route) -> Bool {
  route.rivals.all(rival => @place_of(trouble) != :lodged(rival) and @places.has(:lodged(rival)))
    and Trouble.all.count(it => {
      it == trouble or making_way(@place_of(it), route.part) is :toast(_)
    }) <= rack_size
}

pub fn Board.after(self, trouble: Trouble, part: Part) -> Board {
  var places = @places
  for edit place in places { place = making_way(place, part) }
  places[Int(trouble)] = :lodged(part)
  Board { places }
}

// Each slice's routes on one day, by trouble and then by flavor.
pub type Menu { routes: List<List<List<Route>>> }

pub fn Menu.new(weekday: Weekday) -> Menu {
  Menu {
    routes: Trouble.all.map(trouble => {
      Current.all.map(flavor => find_routes(weekday, Slice { trouble, flavor }))
    }),
  }
}

pub fn Menu.routes_from(self, trouble: Trouble, place: Place) -> [Route] {
  @routes[Int(trouble)][Int(flavor_at(place))]
}

fn find_routes(weekday: Weekday, slice: Slice) -> List<Route> {
  parts = Part.all.filter(it => it.takes(slice.trouble.shape) and not is_away(weekday, it.life()))
  parts.map(part => Route { part, rivals: parts.filter(it => is_rival(slice, it, part)) })
}

fn is_rival(slice: Slice, other: Part, part: Part) -> Bool {
  other.life() == part.life()
    and (slice.distance_to(other), Int(other)) < (slice.distance_to(part), Int(part))
}
