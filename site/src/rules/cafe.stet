// Where every trouble is, and the only ways to move one: scraping, serving and sending it homeward.
import json { Json }
import ./flow { Flow, Snag }
import ./lives { Flavor, Life, Part }
import ./mood { Mood }
import ./troubles { Slice, Trouble }
import ./week { Order, Weekday, is_away }

part cafe_laws

pub const rack_size = 3

// The count of slices stops here, so that no saved day can make it overflow.
const max_servings = 1_000_000

pub type Place = lodged(Part) | toast(flavor: Flavor)

pub type Refusal = already_on_toast | rack_is_full | not_on_toast | no_room | away

// `places` has one entry for each trouble, in the order of Trouble's table. A day that was saved
// before there was a week is a Monday.
pub type Cafe {
  places: List<Place>,
  pub readonly servings: Int = 0,
  pub readonly weekday: Weekday = :monday,
}
  // The number of troubles never changes, and each has just one place.
  claim @places.size == Trouble.all.size
  // A trouble is only ever on a part that can take its shape.
  claim every trouble in Trouble.all {
    if @places[Int(trouble)] is :lodged(part) { part.takes(trouble.shape) }
  }
  // No part holds two troubles.
  claim every one in Trouble.all {
    every other in Trouble.all {
      if one != other and @places[Int(one)] is :lodged(_) {
        @places[Int(one)] != @places[Int(other)]
      }
    }
  }
  claim @places.count(place => place is :toast(_)) <= rack_size
  claim 0 <= @servings <= max_servings
  // No trouble is ever in the life of someone who's away.
  claim every trouble in Trouble.all {
    if @places[Int(trouble)] is :lodged(part) { not is_away(@weekday, part.life()) }
  }

// Saved text that breaks one of those claims is refused when it's read. That's why they range over
// `Trouble.all`, since a reader can't test a claim that's over a whole type.
pub Cafe is Json
pub Place is Json

// A day's morning.
pub fn Cafe.new(weekday: Weekday = :monday) -> Cafe {
  claim every trouble: Trouble {
    result.place_of(trouble) == :lodged(week.start_of(weekday, trouble))
  }

  claim if weekday is not :thursday | :saturday {
    every trouble: Trouble { result.is_in(trouble, :town) }
  }

  claim result.servings == 0 and result.weekday == weekday

  Cafe { places: Trouble.all.map(it => Place.lodged(week.start_of(weekday, it))), weekday }
}

pub fn Cafe.place_of(self, trouble: Trouble) -> Place { @places[Int(trouble)] }

pub fn Cafe.trouble_on(self, part: Part) -> Trouble? {
  claim every trouble: Trouble {
    (result == some(trouble)) == (@place_of(trouble) == :lodged(part))
  }

  Trouble.all.first_where(trouble => @place_of(trouble) == :lodged(part))
}

pub fn Cafe.slice_of(self, trouble: Trouble) -> Slice? {
  claim (result is none) == (@place_of(trouble) is :lodged(_))
  claim if result is some(slice) {
    slice.trouble == trouble and @place_of(trouble) == :toast(slice.flavor)
  }

  :toast(flavor) = @place_of(trouble) else return none
  Slice { trouble, flavor }
}

// The rack, the paper and the cook all count from these lists, so none may have a trouble twice.
spec fn has_no_repeats<T: Equal>(items: [T]) -> Bool {
  every later in 0..items.size {
    every earlier in 0..later { items[earlier] != items[later] }
  }
}

pub fn Cafe.slices(self) -> List<Slice> {
  claim every slice: Slice {
    result.has(slice) == (@place_of(slice.trouble) == :toast(slice.flavor))
  }

  claim has_no_repeats(result)

  Trouble.all.filter_map(trouble => @slice_of(trouble))
}

pub fn Cafe.has_leftovers(self) -> Bool {
  claim result == (any trouble: Trouble { @place_of(trouble) is :toast(_) })

  Trouble.all.any(trouble => @place_of(trouble) is :toast(_))
}

// The troubles that are on toast, in the order of Trouble's table.
pub fn Cafe.leftovers(self) -> List<Trouble> {
  claim every trouble: Trouble { result.has(trouble) == (@place_of(trouble) is :toast(_)) }
  claim has_no_repeats(result) and result.size <= rack_size

  Trouble.all.filter(trouble => @place_of(trouble) is :toast(_))
}

pub spec fn Cafe.is_in(self, trouble: Trouble, life: Life) -> Bool {
  @place_of(trouble) is :lodged(part) and part.life() == life
}

pub fn Cafe.troubles_in(self, life: Life) -> List<Trouble> {
  claim every trouble: Trouble { result.has(trouble) == @is_in(trouble, life) }
  claim has_no_repeats(result)

  life.parts().filter_map(part => @trouble_on(part))
}

pub fn Cafe.is_rack_full(self) -> Bool {
  claim result == (Trouble.all.count(trouble => @place_of(trouble) is :toast(_)) == 3)

  @places.count(place => place is :toast(_)) >= rack_size
}

// The troubles in a life, as its flow sees them.
pub fn Cafe.snags(self, life: Life) -> List<Snag> {
  // No trouble holds up a flow that it has left, or one in somebody else's life.
  claim every snag in result {
    snag.part.life() == life and @trouble_on(snag.part)?.shape == some(snag.shape)
  }

  claim every trouble: Trouble {
    if @place_of(trouble) is :lodged(part) and part.life() == life {
      result.has(Snag { part, shape: trouble.shape })
    }
  }

  claim result.map(snag => snag.part) == life.parts().filter(part => @trouble_on(part) is not none)
  claim result.is_empty() == (every trouble: Trouble { not @is_in(trouble, life) })

  life.parts().filter_map(part => @trouble_on(part).map(it => Snag { part, shape: it.shape }))
}

pub fn Cafe.flow(self, life: Life) -> Flow {
  claim result.is_lawful(life, @snags(life))

  // A part is held up by the trouble that's on it now, and runs freely if there's none.
  claim every part: Part {
    if part.life() == life { result.along(part).suits(@trouble_on(part)?.shape) }
  }

  claim every part: Part {
    if part.life() == life and @trouble_on(part) is none { result.runs_freely(part) }
  } by {
    flow.clear_part_runs_freely(result, part, @snags(life))
  }

  claim if flow.usual(life) returns usual {
    if every trouble: Trouble { not @is_in(trouble, life) } { identical(result, usual) }
  }

  flow.run(life, @snags(life))
}

pub fn Cafe.mood(self, life: Life) -> Mood {
  claim mood.is_earned(result, life, flow.usual(life), @flow(life))
  claim if life != :town and result != :as_ever {
    any trouble: Trouble { @is_in(trouble, life) }
  }

  mood.mood_of(life, @snags(life))
}

pub spec fn Cafe.meets_any_order(self) -> Bool {
  if week.order_of(@weekday) is some(order) { order.is_met_by(@flow(order.end.life)) }
}

// The day's order, unless there's none or it's met.
pub fn Cafe.unmet_order(self) -> Order? {
  claim result == (if @meets_any_order() { none } else { week.order_of(@weekday) })

  order = try week.order_of(@weekday)
  if order.is_met_by(@flow(order.end.life)) { none } else { order }
}

// What a perfect day is.
pub spec fn Cafe.has_no_flaw(self) -> Bool {
  (every trouble: Trouble { @place_of(trouble) is :lodged(_) })
    and (every life: Life { is_away(@weekday, life) or @mood(life) == :delighted })
    and @meets_any_order()
}

pub fn Cafe.is_perfect(self) -> Bool {
  claim result == @has_no_flaw()

  not @has_leftovers()
    and @weekday.diners().all(life => @mood(life) == :delighted)
    and @unmet_order() is none
}

pub fn Cafe.has_room(self, trouble: Trouble, part: Part) -> Bool {
  claim result
    == (part.takes(trouble.shape) and every other: Trouble { @place_of(other) != :lodged(part) })

  part.takes(trouble.shape) and @trouble_on(part) is none
}

// The parts of a life that are free, and can take the trouble's shape.
pub fn Cafe.openings(self, trouble: Trouble, life: Life) -> List<Part> {
  claim every part: Part {
    result.has(part) == (part.life() == life and @has_room(trouble, part))
  }

  claim lives.are_in_order(result)

  life.parts().filter(part => @has_room(trouble, part))
}

// Moves a trouble onto toast, and returns the part that it has left.
pub fn Cafe.scrape(edit self, trouble: Trouble) -> Part {
  claim succeeds == (old @place_of(trouble) is :lodged(_) and not old @is_rack_full())
  claim if fails { identical(self, old self) }
  claim if old @place_of(trouble) is :toast(_) {
    fails :already_on_toast
  } else {
    succeeds or fails :rack_is_full
  }

  claim if succeeds {
    old @place_of(trouble) == :lodged(result) and @place_of(trouble) == :toast(result.flavor)
  }

  claim if succeeds { @trouble_on(result) is none }
  claim every other: Trouble { other == trouble or @place_of(other) == old @place_of(other) }
  claim @servings == old @servings and @weekday == old @weekday

  :lodged(part) = @place_of(trouble) else fail Refusal.already_on_toast
  if @is_rack_full() { fail Refusal.rack_is_full }
  @places[Int(trouble)] = :toast(part.flavor)
  part
}

// Has someone eat a slice, and returns the part of their life where its trouble settles.
pub fn Cafe.serve(edit self, trouble: Trouble, life: Life) -> Part {
  spec before = old self
  claim succeeds
    == (before.place_of(trouble) is :toast(_)
      and not is_away(before.weekday, life)
      and any part: Part { part.life() == life and before.has_room(trouble, part) })
  claim if fails { identical(self, old self) }
  claim if before.place_of(trouble) is :lodged(_) {
    fails :not_on_toast
  } else if is_away(before.weekday, life) {
    fails :away
  } else {
    succeeds or fails :no_room
  }

  claim if succeeds {
    @place_of(trouble) == :lodged(result) and result.life() == life
  }

  // No free part is closer, and none that's just as close is listed earlier.
  claim if succeeds and before.slice_of(trouble) is some(slice) {
    every part: Part {
      if part.life() == life and before.has_room(trouble, part) {
        slice.is_no_further(result, part)
          and (if slice.is_no_further(part, result) { Int(result) <= Int(part) })
      }
    }
  }

  claim every other: Trouble {
    other == trouble or @place_of(other) == before.place_of(other)
  }

  claim if succeeds { @servings == min(before.servings + 1, 1_000_000) }
  claim @weekday == before.weekday

  slice = @slice_of(trouble) else fail Refusal.not_on_toast
  if is_away(@weekday, life) { fail Refusal.away }
  part = slice.closest(@openings(trouble, life)) else fail Refusal.no_room
  @settle(trouble, part)
  part
}

// Has the pigeon take a slice to its trouble's home. If the other trouble of its shape is there,
// it's served to the pigeon as usual.
pub fn Cafe.send_homeward(edit self, trouble: Trouble) {
  require @place_of(trouble) is :toast(_)
  claim @is_in(trouble, :town)
  claim (@place_of(trouble) == :lodged(trouble.home)) == (old @trouble_on(trouble.home) is none)
  claim every other: Trouble { other == trouble or @place_of(other) == old @place_of(other) }
  claim @servings == min(old @servings + 1, 1_000_000) and @weekday == old @weekday

  if @has_room(trouble, trouble.home) { return @settle(trouble, trouble.home) }
  _ = @serve(trouble, :town) catch _ { panic("the town has room for every trouble") }
}

fn Cafe.settle(edit self, trouble: Trouble, part: Part) {
  proved require @has_room(trouble, part), not is_away(@weekday, part.life())

  @places[Int(trouble)] = :lodged(part)
  if @servings < max_servings { @servings += 1 }
}
