// Works out how much goes along each part of a life, given the troubles in it.
import ./lives { Life, Part, Shape, Stop }

// All that a flow knows of a trouble is its shape, and the part that it's on.
pub data Snag { part: Part, shape: Shape }

// What becomes of the amount that enters a part.
pub data Passage { arrives: Int = 0, leaks: Int = 0, circles: Int = 0 }

pub fn Passage.enters(self) -> Int { @arrives + @leaks + @circles }

spec fn Passage.total(self) -> Int { @arrives + @leaks + @circles }

// What each shape does to all that enters a part.
spec fn Passage.suits(self, shape: Shape?) -> Bool {
  match shape {
    none => @arrives >= 0 and @leaks == 0 and @circles == 0
    some(:blockage) => @arrives == 0 and @leaks == 0 and @circles == 0
    some(:leak) => 0 <= @arrives <= @leaks <= @arrives + 1 and @circles == 0
    some(:circle) => @arrives == 0 and @leaks == 0 and @circles >= 0
  }
}

// A blockage is offered nothing, since `run` sends its share along the other ways out.
fn pass(amount: Int, shape: Shape?) -> Passage {
  claim if shape is none { result == Passage { arrives: amount } }
  claim if shape != some(:blockage) { result.total() == amount }
  claim if shape is not none and amount > 0 { 0 <= result.arrives < amount }
  claim if amount >= 0 { result.suits(shape) }

  match shape {
    none => Passage { arrives: amount }
    some(:blockage) => Passage {}
    some(:leak) => Passage { arrives: amount / 2, leaks: amount - amount / 2 }
    some(:circle) => Passage { circles: amount }
  }
}

pub type Flow { passages: Map<Part, Passage> = Map(), gathered: Map<Stop, Int> = Map() }

pub fn Flow.along(self, part: Part) -> Passage { @passages.get(part) else Passage {} }

// All that reaches a stop or starts there.
pub fn Flow.at(self, stop: Stop) -> Int { @gathered.get(stop) else 0 }

fn total_bulk(parts: [Part]) -> Int { parts.sum(part => part.bulk.amount) }

fn ways_out(stop: Stop) -> List<Part> {
  claim every part: Part { result.has(part) == (part.from == stop) }
  claim lives.are_in_order(result)

  proof lives.parts_are_listed()
  proof lives.filter_keeps_order(Part.all, part => part.from == stop)
  Part.all.filter(part => part.from == stop)
}

fn open_ways(stop: Stop, snags: [Snag]) -> List<Part> {
  claim every part: Part {
    result.has(part) == (part.from == stop and shape_on(part, snags) != some(:blockage))
  }

  claim lives.are_in_order(result)

  ways_out(stop).filter(part => shape_on(part, snags) != some(:blockage))
}

// A stop makes up the difference between what usually leaves it and what usually reaches it.
fn spring(stop: Stop) -> Int {
  max(0, total_bulk(ways_out(stop)) - total_bulk(Part.all.filter(part => part.to == stop)))
}

fn shape_on(part: Part, snags: [Snag]) -> Shape? {
  snags.first_where(snag => snag.part == part)?.shape
}

pub fn run(life: Life, snags: [Snag]) -> Flow {
  var flow = Flow {}
  for stop in life.stops() {
    flow.gather(stop, spring(stop))
    flow.share_out(stop, snags)
  }

  flow
}

// The flow on a day without trouble.
pub fn usual(life: Life) -> Flow { run(life, []) }

fn Flow.gather(edit self, stop: Stop, amount: Int) {
  claim identical(@passages, old @passages)
  claim every other: Stop {
    @at(other) == old @at(other) + (if other == stop { amount } else { 0 })
  }

  @gathered.get_or_insert(stop, 0) += amount
}

spec fn Passage.brings(self, part: Part, stop: Stop) -> Int {
  (if part.to == stop { @arrives } else { 0 })
    + (if part.drips_to == some(stop) { @leaks } else { 0 })
}

// Splits an amount between parts, by their bulk. The last takes whatever rounding has left over.
fn split(amount: Int, parts: [Part]) -> List<Int> {
  proved require amount >= 0
  claim result.size == parts.size
  claim if parts.size > 0 { result.sum() == amount }
  claim every index, share in result { share >= 0 and is_fair(share, amount, parts[index], parts) }

  var shares = List<Int>(), left = amount
  for index, part in parts {
    invariant shares.size == index and shares.sum() + left == amount and left >= 0
    invariant if index == parts.size > 0 { left == 0 }
    invariant left * bulk_of(parts) >= amount * bulk_of(parts[index..])
    invariant every done, share in shares {
      share >= 0 and is_fair(share, amount, parts[done], parts)
    }

    prove bulk_of(parts[index..]) == part.bulk.amount + bulk_of(parts[index + 1..])
    share = left * part.bulk.amount / total_bulk(parts[index..])
    proof share_is_fair(
      amount,
      bulk_of(parts),
      left,
      bulk_of(parts[index..]),
      part.bulk.amount,
      share,
    )
    shares.push(share)
    left -= share
  }

  shares
}

spec fn bulk_of(parts: [Part]) -> Int {
  claim result >= parts.size

  parts.sum(part => part.bulk.amount)
}

// A share is at least the part's fraction of the amount, rounded down.
spec fn is_fair(share: Int, amount: Int, part: Part, parts: [Part]) -> Bool {
  (share + 1) * bulk_of(parts) > amount * part.bulk.amount
}

proof fn share_is_fair(amount: Int, whole: Int, left: Int, rest: Int, bulk: Int, share: Int) {
  require amount >= 0, left >= 0, whole > 0, 0 < bulk <= rest
  require left * whole >= amount * rest, share == left * bulk / rest
  claim 0 <= share <= left and (if bulk == rest { share == left })
  claim (share + 1) * whole > amount * bulk
  claim (left - share) * whole >= amount * (rest - bulk)

  prove share * rest <= left * bulk < (share + 1) * rest
  prove (share + 1) * rest * whole > left * bulk * whole
  prove left * whole * bulk >= amount * rest * bulk
  prove (left - share) * rest * whole >= left * (rest - bulk) * whole
  prove left * whole * (rest - bulk) >= amount * rest * (rest - bulk)
}

// The ways out that aren't blocked share what's at a stop.
fn Flow.share_out(edit self, stop: Stop, snags: [Snag]) {
  require @at(stop) >= 0

  open = open_ways(stop, snags)
  shares = split(@at(stop), open)
  for index, part in open { @send(part, pass(shares[index], shape_on(part, snags))) }
}

fn Flow.send(edit self, part: Part, passage: Passage) {
  spec before = old self
  claim every other: Part {
    @along(other) == (if other == part { passage } else { before.along(other) })
  }

  claim every stop: Stop { @at(stop) == before.at(stop) + passage.brings(part, stop) }

  @passages[part] = passage
  @gather(part.to, passage.arrives)
  if part.drips_to is some(stop) { @gather(stop, passage.leaks) }
}
