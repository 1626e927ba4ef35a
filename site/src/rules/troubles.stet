// The troubles, and how one chooses where to settle.
import json { Json }
import ./lives { Flavor, Part, Shape, SizeClass }

// A trouble's shape and size are constants, so no move can change them. Its home is the part of
// town where it is on Monday morning.
pub table Trouble | label: Str             | shape: Shape | size: SizeClass | home: Part {
  jam             | "the traffic jam"      | :blockage    | :large          | :bridge_street
  goose           | "the stubborn goose"   | :blockage    | :small          | :post_round
  pipe            | "the burst pipe"       | :leak        | :medium         | :water_main
  purse           | "the holey purse"      | :leak        | :small          | :taxes
  meeting         | "the endless meeting"  | :circle      | :medium         | :roof_vote
  carousel        | "the runaway carousel" | :circle      | :large          | :lovers_walk
}

pub Trouble is Json

// There are six, two of each shape.
claim Trouble.all.size == 6
claim every shape: Shape { Trouble.all.count(trouble => trouble.shape == shape) == 2 }

// Whether these are the two troubles of one shape.
pub spec fn are_a_pair(first: Trouble, second: Trouble) -> Bool {
  first != second and every trouble: Trouble {
    (trouble.shape == first.shape) == (trouble == first or trouble == second)
  }
}

// A trouble on toast. It tastes of whatever it was last scraped from.
pub data Slice { key trouble: Trouble, flavor: Flavor }

// This is more than any difference in size, so flavor always counts first.
const wrong_flavor = 1000

// How poorly a part matches a slice. The lower it is, the closer they are.
pub fn Slice.distance_to(self, part: Part) -> Int {
  (if part.flavor == @flavor { 0 } else { wrong_flavor }) + @size_gap(part)
}

fn Slice.size_gap(self, part: Part) -> Int { (part.size.amount - @trouble.size.amount).abs() }

// Of two equally close parts, the one that's listed first wins.
pub fn Slice.closest(self, parts: [Part]) -> Part? {
  claim (result is none) == parts.is_empty()
  claim if result is some(best) {
    parts.has(best) and every part in parts { @is_no_further(best, part) }
  }

  claim if result is some(best) and lives.are_in_order(parts) {
    every part in parts {
      if @is_no_further(part, best) { Int(best) <= Int(part) }
    }
  }

  parts.min_by(part => @distance_to(part))
}

// The other parts that are just as close a match as this one.
pub fn Slice.ties_with(self, part: Part, parts: [Part]) -> List<Part> {
  claim every other: Part {
    result.has(other)
      == (parts.has(other)
        and other != part
        and @is_no_further(part, other)
        and @is_no_further(other, part))
  }

  parts.filter(other => other != part and @distance_to(other) == @distance_to(part))
}

// What "closest" means: the slice's own flavor if that can be had, and then the nearest in size.
pub spec fn Slice.is_no_further(self, part: Part, other: Part) -> Bool {
  if (part.flavor == @flavor) != (other.flavor == @flavor) { return part.flavor == @flavor }
  size = @trouble.size.amount
  (part.size.amount - size).abs() <= (other.size.amount - size).abs()
}

test "flavor counts before size, and a tie goes to the first" {
  expect Slice { trouble: :jam, flavor: :news }.closest([:haul, :forecast]) == :forecast
  expect Slice { trouble: :jam, flavor: :affection }.closest([:forecast, :haul]) == :haul
  expect Slice { trouble: :purse, flavor: :news }.closest([:repairs, :postcards]) == :repairs
}
