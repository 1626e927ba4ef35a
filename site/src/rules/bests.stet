// The fewest slices in which each day has been made perfect.
import json { Json }
import ./cafe { Cafe }
import ./week { Weekday }

pub type Bests { slices: Map<Weekday, Size> = Map() }

pub Bests is Json

pub fn Bests.new() -> Bests {
  claim every weekday: Weekday { result.on(weekday) is none }

  Bests {}
}

pub fn Bests.on(self, weekday: Weekday) -> Size? { @slices.get(weekday) }

pub fn Bests.is_beaten_by(self, cafe: Cafe) -> Bool {
  cafe.is_perfect() and (@on(cafe.weekday) is not some(best) or cafe.servings < best)
}

pub fn Bests.note(edit self, cafe: Cafe) {
  claim if cafe.has_no_flaw() {
    @on(cafe.weekday) == some(min(cafe.servings, old @on(cafe.weekday) else cafe.servings))
  } else {
    identical(self, old self)
  }

  claim every other: Weekday { other == cafe.weekday or @on(other) == old @on(other) }

  // No best is ever lost, or made worse.
  claim every weekday: Weekday {
    if old @on(weekday) is some(earlier) { @on(weekday) is some(later) and later <= earlier }
  }

  if @is_beaten_by(cafe) { @slices[cafe.weekday] = cafe.servings }
}
