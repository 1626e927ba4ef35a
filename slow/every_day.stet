// Holds the cook against a plain model of every position of every day, some 91 million in all.
//
//     stet run slow/every_day.stet --release
//
// The model works back from the perfect days, a single scrape or slice at a time. It shows that
// none is a dead end, which no claim does. The cook is then asked about a sample at each distance.
// So is the pigeon, about the same sample and one of the closings that would be a shortcut.
import json
import random
import /site/src/rules/cafe { Cafe, Place }
import /site/src/rules/closing
import /site/src/rules/cook
import /site/src/rules/lives { Flavor, Part }
import /site/src/rules/moves
import /site/src/rules/troubles { Trouble }
import /site/src/rules/week { Weekday, is_away }

const samples_per_distance = 200

// A position is a number, with a digit for each trouble that picks one of its `options`.
data Model { weekday: Weekday, options: List<List<Place>>, strides: List<Int> }

fn Model.new(weekday: Weekday) -> Model {
  options = Trouble.all.map(trouble => {
    parts = Part.all.filter(it => it.takes(trouble.shape) and not is_away(weekday, it.life()))
    parts.map(it => Place.lodged(it)) + Flavor.all.map(it => Place.toast(it))
  })

  var strides: List<Int> = [1]
  for index, places in options { strides.push(strides[index] * places.size) }
  Model { weekday, options, strides }
}

fn Model.digit(self, position: Int, index: Int) -> Int {
  position / @strides[index] % @options[index].size
}

fn Model.places(self, position: Int) -> [Place; 6] {
  var places = [Place.toast(:money); 6]
  for index in 0..6 { places[index] = @options[index][@digit(position, index)] }
  places
}

fn Model.cafe(self, position: Int) -> Cafe {
  places = json.encode(@places(position).map(it => it))
  json.try_decode<Cafe>(`{"places":` + places + `,"weekday":"` + @weekday.name + `"}`)
    else panic("the café allows every position that the model does")
}

fn on_toast(places: [Place]) -> Int { places.count(it => it is :toast(_)) }

fn is_possible(places: [Place]) -> Bool {
  on_toast(places) <= 3
    and places.all(place => place is :toast(_) or places.count(it => it == place) == 1)
}

// Asking the café is slow, and it's proved that a perfect day has troubles in just these lives.
fn Model.is_perfect(self, position: Int, places: [Place]) -> Bool {
  on_toast(places) == 0
    and lives.Life.all.all(life => {
      places.any(it => it is :lodged(part) and part.life() == life)
        == (life != :town and not is_away(@weekday, life))
    })
    and @cafe(position).is_perfect()
}

// A slice's own flavor comes first, then the nearest size, and then the part that's listed first.
fn rank(trouble: Trouble, flavor: Flavor, part: Part) -> (Bool, Int, Int) {
  (part.flavor != flavor, (part.size.amount - trouble.size.amount).abs(), Int(part))
}

// The positions that come to this one by a scrape, or else by a slice.
fn Model.earlier(self, position: Int, by_scrape: Bool) -> List<Int> {
  var found = List<Int>()
  places = @places(position)
  for index, trouble in Trouble.all {
    for digit, option in @options[index] {
      leads_here = match (option, places[index]) {
        (:lodged(part), :toast(flavor)) =>
          by_scrape and part.flavor == flavor and not places.has(option)
        (:toast(flavor), :lodged(part)) => not by_scrape
          and on_toast(places) < 3
          and @options[index].all(it => {
            it is not :lodged(other)
              or other.life() != part.life()
              or rank(trouble, flavor, other) >= rank(trouble, flavor, part)
              or places.has(it)
          })
        else => false
      }

      if leads_here {
        found.push(position + (digit - @digit(position, index)) * @strides[index])
      }
    }
  }

  found
}

// The positions that need no slices, one slice, and so on.
fn Model.by_distance(self) -> List<List<Int>> {
  var is_reached = List.filled(@strides[6], false), layer = List<Int>(), possible = 0
  for position in 0..@strides[6] {
    places = @places(position)
    if not is_possible(places) { continue }
    possible += 1
    if @is_perfect(position, places) { reach(edit layer, edit is_reached, [position]) }
  }

  var layers = List<List<Int>>()
  while not layer.is_empty() {
    var done = 0, next = List<Int>()
    while done < layer.size {
      reach(edit layer, edit is_reached, @earlier(layer[done], true))
      done += 1
    }

    for position in layer { reach(edit next, edit is_reached, @earlier(position, false)) }
    layers.push(replace(edit layer, next))
  }

  if layers.sum(it => it.size) != possible { panic("some position is a dead end") }
  layers
}

fn reach(edit layer: List<Int>, edit is_reached: List<Bool>, positions: [Int]) {
  for position in positions {
    if not replace(edit is_reached[position], true) { layer.push(position) }
  }
}

// The position once each leftover has gone to a free part of the town. That's its home if it can
// be, or else the closest match.
fn Model.cleared(self, position: Int, prefers_home: Bool) -> Int {
  var later = position
  for index, trouble in Trouble.all {
    places = @places(later)
    :toast(flavor) = places[index] else continue
    part = town_parts
        .filter(it => it.takes(trouble.shape) and not places.has(:lodged(it)))
        .min_by(it => (prefers_home and it != trouble.home, rank(trouble, flavor, it)))
      else panic("the town has room")
    digit = @options[index].find(:lodged(part)) else panic("the town is never away")
    later += (digit - @digit(later, index)) * @strides[index]
  }

  later
}

const town_parts: List<Part> = Part.all.filter(it => it.life() == :town)

// Returns how many closings would be a shortcut if the leftovers always went home.
fn Model.check_closings(self, layers: [List<Int>], edit dice: random.Rng) -> Int {
  var distances = List.filled(@strides[6], u8(0))
  for distance, layer in layers {
    for position in layer { distances[position] = u8(distance) }
  }

  var total = 0
  for distance, layer in layers {
    shortcuts = layer.filter(it => @is_shortcut(it, distances))
    total += shortcuts.size
    for positions in [layer[..], shortcuts[..]] {
      for _ in 0..min(samples_per_distance, positions.size) {
        position = positions[dice.below(positions.size)]
        (cafe, start) = (@cafe(position), Clock.monotonic())
        closed = closing.cleared(cafe)
        if Clock.monotonic() - start > 1s { panic("closing {json.encode(cafe)} is slow") }
        later = @cleared(position, not @is_shortcut(position, distances))
        if Trouble.all.any(it => closed.place_of(it) != @places(later)[Int(it)])
            or closed.servings + Int(distances[later]) < distance {
          panic("{json.encode(cafe)} closed as {json.encode(closed)}")
        }
      }
    }
  }

  total
}

fn Model.is_shortcut(self, position: Int, distances: [u8]) -> Bool {
  on_toast(@places(position)) + Int(distances[@cleared(position, true)]) < Int(distances[position])
}

fn main() -> u8 {
  var dice = random.new(1)
  for weekday in Weekday.all {
    model = Model(weekday)
    layers = model.by_distance()
    var slowest = 0ms
    for distance, layer in layers {
      for _ in 0..samples_per_distance {
        cafe = model.cafe(layer[dice.below(layer.size)])
        start = Clock.monotonic()
        slices = moves.slices_in(cook.shortest_way(cafe))
        slowest = max(slowest, Clock.monotonic() - start)
        if slices != distance or slowest > 1s {
          Console.print(
            "{json.encode(cafe)} needs {distance}. The cook said {slices}, in {slowest}."
          )
          return 1
        }
      }
    }

    positions = layers.sum(it => it.size).with_commas()
    Console.print(
      "{weekday.title}: {positions} positions, none over {layers.size - 1} slices, slowest {slowest}"
    )
    shortcuts = model.check_closings(layers, edit dice).with_commas()
    Console.print("  From {shortcuts} of them, going home would be a shortcut.")
  }

  0
}
