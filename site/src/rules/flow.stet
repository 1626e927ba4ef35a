// Works out how much goes along each part of a life, given the troubles in it.
import ./lives { Life, Part, Shape, Stop }

// All that a flow knows of a trouble is its shape, and the part that it's on.
pub data Snag { part: Part, shape: Shape }

// What becomes of the amount that enters a part.
pub data Passage { arrives: Int = 0, leaks: Int = 0, circles: Int = 0 }

pub fn Passage.enters(self) -> Int { @arrives + @leaks + @circles }

// A blockage is offered nothing, since `run` sends its share along the other ways out.
fn pass(amount: Int, shape: Shape?) -> Passage {
  claim if shape is none { result == Passage { arrives: amount } }
  claim if shape != some(:blockage) { result.enters() == amount }
  claim if shape is not none and amount > 0 { 0 <= result.arrives < amount }

  match shape {
    none => Passage { arrives: amount }
    some(:blockage) => Passage {}
    some(:leak) => Passage { arrives: amount / 2, leaks: amount - amount / 2 }
    some(:circle) => Passage { circles: amount }
  }
}

pub type Flow { passages: Map<Part, Passage> = Map(), gathered: Map<Stop, Int> = Map() }

pub fn Flow.along(self, part: Part) -> Passage { @passages.get(part) else Passage {} }

// All that reaches a stop or starts there.
pub fn Flow.at(self, stop: Stop) -> Int { @gathered.get(stop) else 0 }

fn total_bulk(parts: [Part]) -> Int { parts.sum(part => part.bulk.amount) }

fn ways_out(stop: Stop) -> List<Part> { Part.all.filter(part => part.from == stop) }

// A stop makes up the difference between what usually leaves it and what usually reaches it.
fn spring(stop: Stop) -> Int {
  max(0, total_bulk(ways_out(stop)) - total_bulk(Part.all.filter(part => part.to == stop)))
}

fn shape_on(part: Part, snags: [Snag]) -> Shape? {
  snags.first_where(snag => snag.part == part)?.shape
}

pub fn run(life: Life, snags: [Snag]) -> Flow {
  var flow = Flow {}
  for stop in life.stops() {
    flow.gather(stop, spring(stop))
    flow.share_out(stop, snags)
  }

  flow
}

// The flow on a day without trouble.
pub fn usual(life: Life) -> Flow { run(life, []) }

fn Flow.gather(edit self, stop: Stop, amount: Int) { @gathered.get_or_insert(stop, 0) += amount }

// The ways out that aren't blocked share what's at a stop, by their bulk. The last takes whatever
// rounding has left over.
fn Flow.share_out(edit self, stop: Stop, snags: [Snag]) {
  open = ways_out(stop).filter(part => shape_on(part, snags) != some(:blockage))
  var left = @at(stop)
  for index, part in open {
    share = left * part.bulk.amount / total_bulk(open[index..])
    left -= share
    @send(part, pass(share, shape_on(part, snags)))
  }
}

fn Flow.send(edit self, part: Part, passage: Passage) {
  @passages[part] = passage
  @gather(part.to, passage.arrives)
  if part.drips_to is some(stop) { @gather(stop, passage.leaks) }
}
