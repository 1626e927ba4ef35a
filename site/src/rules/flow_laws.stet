// The laws that every flow is proved to keep. None of this is built into the page.
part of flow

// Each part does what its trouble's shape says. Each of the life's stops has just what starts there
// and what's brought to it, and shares that among its ways out that aren't blocked.
pub spec fn Flow.is_lawful(self, life: Life, snags: [Snag]) -> Bool {
  opaque

  (every part: Part { @along(part).suits(shape_on(part, snags)) }) and every stop: Stop {
    if stop.life == life {
      @at(stop) >= 0
        and @at(stop) == starting_at(stop) + @inflow(stop)
        and @shares_out(stop, unblocked(stop, snags))
    }
  }
}

// What each shape does to all that enters a part.
pub spec fn Passage.suits(self, shape: Shape?) -> Bool {
  match shape {
    none => @arrives >= 0 and @leaks == 0 and @circles == 0
    some(:blockage) => @arrives == 0 and @leaks == 0 and @circles == 0
    some(:leak) => 0 <= @arrives <= @leaks <= @arrives + 1 and @circles == 0
    some(:circle) => @arrives == 0 and @leaks == 0 and @circles >= 0
  }
}

spec fn Passage.total(self) -> Int { @arrives + @leaks + @circles }

spec fn starting_at(stop: Stop) -> Int {
  opaque

  claim result >= 0

  max(0, size_of(leaving(stop)) - size_of(Part.all.filter(part => part.to == stop)))
}

spec fn Flow.inflow(self, stop: Stop) -> Int {
  opaque

  Part.all.sum(part => @along(part).brings(part, stop))
}

spec fn Passage.brings(self, part: Part, stop: Stop) -> Int {
  (if part.to == stop { @arrives } else { 0 })
    + (if part.drips_to == some(stop) { @leaks } else { 0 })
}

// All that's at the stop leaves it, unless no way is open, and no open way is short of its share.
spec fn Flow.shares_out(self, stop: Stop, open: [Part]) -> Bool {
  opaque

  (open.size == 0 or open.sum(part => @along(part).total()) == @at(stop))
    and every part in open { is_fair(@along(part).total(), @at(stop), part, open) }
}

// A share is at least the part's fraction of the amount, by size and rounded down.
spec fn is_fair(share: Int, amount: Int, part: Part, parts: [Part]) -> Bool {
  share >= 0 and (share + 1) * size_of(parts) > amount * part.size.amount
}

// The part holds nothing back, and delivers at least its usual fraction of what's at its start.
pub spec fn Flow.runs_freely(self, part: Part) -> Bool {
  opaque

  @along(part).suits(none)
    and is_fair(@along(part).arrives, @at(part.from), part, leaving(part.from))
}

spec fn size_of(parts: [Part]) -> Int {
  claim result >= parts.size

  parts.sum(part => part.size.amount)
}

spec fn leaving(stop: Stop) -> [Part] { Part.all.filter(part => part.from == stop) }

spec fn unblocked(stop: Stop, snags: [Snag]) -> [Part] {
  opaque

  claim every part: Part {
    result.has(part) == (part.from == stop and shape_on(part, snags) != some(:blockage))
  }

  claim lives.are_in_order(result)
  claim size_of(result) <= size_of(leaving(stop))

  proof lives.parts_are_listed()
  proof lives.filter_keeps_order(Part.all, part => part.from == stop)

  leaving(stop).filter(part => shape_on(part, snags) != some(:blockage))
}
