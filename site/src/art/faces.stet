// The expressions that every customer shares, drawn round the middle of the head.
import ../rules/mood { Mood }

pub view Face(mood: Mood?) {
  <g class="cheeks flat rose" opacity="0.5">
    <circle cx="-18" cy="9" r="5.5"/>
    <circle cx="18" cy="9" r="5.5"/>
  </g>
  <path class="fine" d="M -2 6 q 2 2.5 5 0"/>
  match mood {
    none => {
      <path d="M -17 -2 q 5 5 10 0 M 7 -2 q 5 5 10 0"/>
      <ellipse class="soot" cy="17" rx="7" ry="5.5"/>
    }
    some(:delighted) => {
      <path d="M -17 1 q 5 -8 10 0 M 7 1 q 5 -8 10 0"/>
      <path class="white" d="M -11 12 h 22 q -2 11 -11 11 t -11 -11 z"/>
    }
    some(:as_ever) => {
      <Eyes/>
      <path d="M -16 -11 h 8 M 8 -11 h 8 M -6 17 h 12"/>
    }
    some(:torn) => {
      <Eyes/>
      <path d="M -17 -8 l 9 -1 M 7 -13 q 6 -4 11 1 M -9 18 q 4 -5 9 -1 t 9 -3"/>
    }
    some(:miserable) => {
      <Eyes/>
      <path d="M -18 -8 l 10 -5 M 18 -8 l -10 -5 M -8 21 q 8 -9 16 0"/>
      <path class="sky fine" d="M -16 4 c 6 8 2 10 0 10 s -6 -2 0 -10 z"/>
    }
  }
}

view Eyes() {
  <ellipse class="soot flat" cx="-12" cy="-1" rx="2.8" ry="3.4"/>
  <ellipse class="soot flat" cx="12" cy="-1" rx="2.8" ry="3.4"/>
}
