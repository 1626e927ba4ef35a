// The troubles, and how one chooses where to settle.
import json { Json }
import ./lives { Bulk, Current, Part, Shape }

// A trouble's shape and bulk are constants, so no move can change them.
pub table Trouble | label: Str             | shape: Shape | bulk: Bulk | home: Part {
  jam             | "the traffic jam"      | :blockage    | :large     | :bridge_street
  goose           | "the stubborn goose"   | :blockage    | :small     | :post_round
  pipe            | "the burst pipe"       | :leak        | :medium    | :water_main
  purse           | "the holey purse"      | :leak        | :small     | :taxes
  meeting         | "the endless meeting"  | :circle      | :medium    | :roof_vote
  carousel        | "the runaway carousel" | :circle      | :large     | :lovers_walk
}

pub Trouble is Json

// There are six, two of each shape.
claim Trouble.all.size == 6
claim every shape: Shape { Trouble.all.count(trouble => trouble.shape == shape) == 2 }

// Whether these are the two troubles of one shape.
pub spec fn are_a_pair(first: Trouble, second: Trouble) -> Bool {
  first != second and every trouble: Trouble {
    (trouble.shape == first.shape) == (trouble == first or trouble == second)
  }
}

// A trouble on toast. It tastes of whatever it was last scraped from.
pub data Slice { key trouble: Trouble, flavor: Current }

// This is more than any difference in bulk, so flavor always counts first.
const wrong_flavor = 1000

// How poorly a part matches a slice. The lower it is, the closer they are.
pub fn Slice.distance_to(self, part: Part) -> Int {
  (if part.current == @flavor { 0 } else { wrong_flavor }) + @bulk_gap(part)
}

fn Slice.bulk_gap(self, part: Part) -> Int { (part.bulk.amount - @trouble.bulk.amount).abs() }

// Of two equally close parts, the one that's listed first wins.
pub fn Slice.closest(self, parts: [Part]) -> Part? {
  claim (result is none) == parts.is_empty()
  claim if result is some(best) {
    parts.has(best) and every part in parts { @is_no_further(best, part) }
  }

  claim if result is some(best) and lives.are_in_order(parts) {
    every part in parts {
      if @is_no_further(part, best) { Int(best) <= Int(part) }
    }
  }

  parts.min_by(part => @distance_to(part))
}

// The other parts that are just as close a match as this one.
pub fn Slice.ties_with(self, part: Part, parts: [Part]) -> List<Part> {
  claim every other: Part {
    result.has(other)
      == (parts.has(other)
        and other != part
        and @is_no_further(part, other)
        and @is_no_further(other, part))
  }

  parts.filter(other => other != part and @distance_to(other) == @distance_to(part))
}

// What "closest" means: the slice's own flavor if that can be had, and then the nearest in bulk.
pub spec fn Slice.is_no_further(self, part: Part, other: Part) -> Bool {
  if (part.current == @flavor) != (other.current == @flavor) { return part.current == @flavor }
  size = @trouble.bulk.amount
  (part.bulk.amount - size).abs() <= (other.bulk.amount - size).abs()
}

test "flavor counts before bulk, and a tie goes to the first" {
  expect Slice { trouble: :jam, flavor: :news }.closest([:haul, :forecast]) == :forecast
  expect Slice { trouble: :jam, flavor: :affection }.closest([:forecast, :haul]) == :haul
  expect Slice { trouble: :purse, flavor: :news }.closest([:repairs, :postcards]) == :repairs
}
