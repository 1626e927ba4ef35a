// Works out how much goes along each part of a life, given the troubles in it.
import ./lives { Life, Part, Shape, Stop }

part flow_laws
part flow_lemmas

// All that a flow knows of a trouble is its shape, and the part that it's on.
pub data Snag { part: Part, shape: Shape }

// What becomes of the amount that enters a part.
pub data Passage { arrives: Int = 0, leaks: Int = 0, circles: Int = 0 }

pub fn Passage.enters(self) -> Int { @arrives + @leaks + @circles }

// A blockage is offered nothing, since `run` sends its share along the other ways out.
fn pass(amount: Int, shape: Shape?) -> Passage {
  claim if shape is none { result == Passage { arrives: amount } }
  claim if shape != some(:blockage) { result.enters() == amount and result.total() == amount }
  claim if shape is not none and amount > 0 { 0 <= result.arrives < amount }
  claim if amount >= 0 { result.suits(shape) }

  match shape {
    none => Passage { arrives: amount }
    some(:blockage) => Passage {}
    some(:leak) => Passage { arrives: amount / 2, leaks: amount - amount / 2 }
    some(:circle) => Passage { circles: amount }
  }
}

pub type Flow { passages: Map<Part, Passage> = Map(), gathered: Map<Stop, Int> = Map() }

pub fn Flow.along(self, part: Part) -> Passage { @passages.get(part) else Passage {} }

// All that reaches a stop or starts there.
pub fn Flow.at(self, stop: Stop) -> Int { @gathered.get(stop) else 0 }

fn total_size(parts: [Part]) -> Int { parts.sum(part => part.size.amount) }

fn ways_out(stop: Stop) -> List<Part> { Part.all.filter(part => part.from == stop) }

// A stop makes up the difference between what usually leaves it and what usually reaches it.
fn spring(stop: Stop) -> Int {
  claim result == starting_at(stop)

  max(0, total_size(ways_out(stop)) - total_size(Part.all.filter(part => part.to == stop)))
}

fn shape_on(part: Part, snags: [Snag]) -> Shape? {
  claim (result is none) == (every snag in snags { snag.part != part })
  claim if result is some(shape) { snags.has(Snag { part, shape }) }

  snags.first_where(snag => snag.part == part)?.shape
}

fn open_ways(stop: Stop, snags: [Snag]) -> List<Part> {
  claim result == unblocked(stop, snags)

  ways_out(stop).filter(part => shape_on(part, snags) != some(:blockage))
}

pub fn run(life: Life, snags: [Snag]) -> Flow {
  claim result.is_lawful(life, snags)

  var flow = Flow {}
  stops = life.stops()
  prove every stop: Stop { flow.inflow(stop) == 0 } by { no_inflow(flow, stop) }
  for index, stop in stops {
    invariant flow.has_settled(stops[..index], snags)

    flow.settle(stop, snags, proof_only(stops[..index]))
  }

  flow
}

// The flow on a day without trouble.
pub fn usual(life: Life) -> Flow {
  claim result.is_lawful(life, [])

  run(life, [])
}

// Without trouble, each part carries its size. The build works that out.
const is_usually_full: Bool =
  Part.all.all(part => usual(part.life()).along(part) == Passage { arrives: part.size.amount })

claim is_usually_full

// Nothing flows upstream, so this leaves the stops that are done as they were.
fn Flow.settle(edit self, stop: Stop, snags: [Snag], done: ProofOnly<List<Stop>>) {
  proved require @has_settled(done, snags)
  proved require every earlier in done { Int(earlier) < Int(stop) }
  spec before = old self
  claim @has_settled(done + [stop], snags)

  @gather(stop, spring(stop))
  @share_out(stop, snags)
  prove every earlier in done { @shares_out(earlier, unblocked(earlier, snags)) } by {
    still_shares_out(before, self, earlier, unblocked(earlier, snags))
  }
}

fn Flow.gather(edit self, stop: Stop, amount: Int) {
  claim every part: Part { @along(part) == old @along(part) }
  claim every other: Stop { @inflow(other) == old @inflow(other) }
  claim every other: Stop {
    @at(other) == old @at(other) + (if other == stop { amount } else { 0 })
  }

  @gathered.get_or_insert(stop, 0) += amount
}

// The ways out that aren't blocked share what's at a stop.
fn Flow.share_out(edit self, stop: Stop, snags: [Snag]) {
  proved require @at(stop) >= 0
  proved require every part: Part { part.from != stop or @along(part) == Passage {} }
  spec before = old self
  claim @shares_out(stop, unblocked(stop, snags))
  claim @has_only_sent_from(stop, snags, before)

  open = open_ways(stop, snags)
  shares = split(@at(stop), open)
  for index, part in open {
    invariant @has_only_sent_from(stop, snags, before)
    invariant every at, way in open {
      if at < index { @along(way).total() == shares[at] } else { @along(way) == Passage {} }
    }

    spec earlier = self
    @send(part, pass(shares[index], shape_on(part, snags)))
    proof sends_one_more(before, earlier, self, part, snags)
  }

  prove open.map(part => @along(part).total()) == shares
}

// Splits an amount between parts, by their size. The last takes whatever rounding has left over.
fn split(amount: Int, parts: [Part]) -> List<Int> {
  proved require amount >= 0
  claim result.size == parts.size
  claim if parts.size > 0 { result.sum() == amount }
  claim every index, share in result { is_fair(share, amount, parts[index], parts) }

  var shares = List<Int>(), left = amount
  for index, part in parts {
    invariant shares.size == index and shares.sum() + left == amount and left >= 0
    invariant if index == parts.size > 0 { left == 0 }

    // The parts that are still to come have at least their fraction of the amount between them.
    invariant left * size_of(parts) >= amount * size_of(parts[index..])

    spec rest = size_of(parts[index..])
    share = left * part.size.amount / total_size(parts[index..])
    proof share_is_fair(amount, size_of(parts), left, rest, part.size.amount, share)
    shares.push(share)
    left -= share
  }

  shares
}

fn Flow.send(edit self, part: Part, passage: Passage) {
  spec before = old self
  claim @along(part) == passage
  claim every other: Part { other == part or @along(other) == before.along(other) }
  claim every stop: Stop { @at(stop) == before.at(stop) + passage.brings(part, stop) }

  @passages[part] = passage
  @gather(part.to, passage.arrives)
  if part.drips_to is some(stop) { @gather(stop, passage.leaks) }
}
