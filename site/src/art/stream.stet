// A part of a life, drawn as a channel with things moving along it.
import ../rules/flow { Passage }
import ../rules/lives { Part, SizeClass }
import ./geometry { Curve }
import ./marks { Token }

const seconds_to_cross = 3.0

// A stream gains a token, and some width, for each small part's worth that's in it.
const amount_per_token = SizeClass.small.amount
const width_per_token = 6.0
const max_tokens = 4

fn width_for(amount: Int) -> F64 {
  shown = min(amount, max_tokens * amount_per_token)
  3.0 + width_per_token * F64(shown) / F64(amount_per_token)
}

fn tokens_for(amount: Int) -> Int { min(amount.ceil_div(amount_per_token), max_tokens) }

// A trouble sits halfway, so the first half shows what enters and the second what gets past.
pub view Stream(part: Part, curve: Curve, passage: Passage, has_queue: Bool) {
  live width = width_for(max(part.size.amount, passage.enters()))

  <g class="stream {part.flavor.name}" data-part={part.name}>
    <path class="bank" d={curve.path()} stroke-width={@width + 5.0}/>
    <path class="bed" d={curve.path()} stroke-width={@width}/>
    <g class="upstream">
      if has_queue { <Queue part={part} curve={curve.first_half()}/> }
      <Reach part={part} curve={curve.first_half()} amount={passage.enters()}/>
    </g>
    <g class="downstream">
      <Reach part={part} curve={curve.second_half()} amount={passage.arrives}/>
    </g>
  </g>
}

// Whatever is stuck behind a blockage.
view Queue(part: Part, curve: Curve) {
  <path class="water" d={curve.path()} stroke-width={width_for(part.size.amount)}/>
  for index, fraction in [0.36, 0.52, 0.68] key index {
    <g class="queuer" transform="{curve.at(fraction).translation()} rotate({index * 14 - 12})">
      <Cargo part={part}/>
    </g>
  }
}

pub view Reach(part: Part, curve: Curve, amount: Int) {
  live count = tokens_for(amount)

  if amount > 0 {
    <path class="water" d={curve.path()} stroke-width={width_for(amount)}/>
  }

  // The key restarts the procession when its size changes, which keeps it evenly spaced.
  <g key={@count}>
    for index in 0..@count {
      <Traveler curve={curve} head_start={F64(index) / F64(@count)}><Cargo part={part}/></Traveler>
    }
  </g>
}

// Carries its children along a curve, over and over. It goes straight to the middle and then to
// the end, which is close enough on curves as gentle as these.
view Traveler(curve: Curve, head_start: F64, children: view()) {
  <g
    class="traveler"
    style.--start="{curve.start.x}px, {curve.start.y}px"
    style.--middle="{curve.middle().x}px, {curve.middle().y}px"
    style.--end="{curve.end.x}px, {curve.end.y}px"
    style.animation-delay="{-seconds_to_cross * head_start}s"
    style.animation-duration="{seconds_to_cross}s"
  >
    children()
  </g>
}

// The town's errands are run by car.
view Cargo(part: Part) {
  if part is :bridge_street | :back_lane {
    <g transform="scale(0.75)"><Car color="mustard"/></g>
  } else {
    <Token flavor={part.flavor}/>
  }
}

pub view Car(color: Literal) {
  <g class="ink fine">
    <path class={color} d="M -17 6 v -7 q 0 -3 5 -3 l 4 -8 h 13 l 5 8 q 7 0 7 4 v 6 z"/>
    <path class="sky" d="M -8.5 -4 l 2.5 -5 h 9.5 l 3 5 z"/>
    <circle class="soot" cx="-9" cy="7" r="3.5"/>
    <circle class="soot" cx="9" cy="7" r="3.5"/>
  </g>
}
