// The diners, from the chest up. Each is 120 units wide and 130 high, and sits on the origin.
import ../rules/lives { Life }
import ../rules/mood { Mood }
import ./faces { Face }

// This just fits a seated diner, or an empty chair.
pub const seat_box = "-60 -134 120 134"

// A diner who has no mood is in the middle of a bite.
pub view Diner(life: Life, mood: Mood?) {
  <g class="ink diner {life.name}" data-mood={mood?.name}>
    match life {
      :town => <Pigeon mood={mood}/>
      :odile => <Odile><Head mood={mood}/></Odile>
      :bram => <Bram><Head mood={mood}/></Bram>
      :tomas => <Tomas><Head mood={mood}/></Tomas>
      :asha => <Asha><Head mood={mood}/></Asha>
      :augustus => <Augustus><Head mood={mood}/></Augustus>
      :nell => <Nell><Head mood={mood}/></Nell>
    }
  </g>
}

pub view EmptyChair() {
  <g class="ink chair">
    <path class="wood" d="M -17 4 v -66 h 8 v 66 z M 9 4 v -66 h 8 v 66 z"/>
    <path class="wood" d="M -38 4 v -72 h 10 v 72 z M 28 4 v -72 h 10 v 72 z"/>
    <path class="wood" d="M -42 -56 v -18 q 42 -22 84 0 v 18 q -42 -16 -84 0 z"/>
  </g>
}

view Shoulders() {
  <path class="coat" d="M -46 4 v -12 q 0 -22 30 -26 h 32 q 30 4 30 26 v 12 z"/>
}

view Head(mood: Mood?) {
  <path class="skin" d="M -9 -42 v 10 q 9 9 18 0 v -10 z"/>
  <circle class="skin" cx="-29" cy="-64" r="6"/>
  <circle class="skin" cx="29" cy="-64" r="6"/>
  <ellipse class="skin" cy="-67" rx="29" ry="30"/>
  <g transform="translate(0 -66)"><Face mood={mood}/></g>
}

view Odile(children: view()) {
  <path class="mustard fine" d="M -22 -100 l 44 -22 l 7 -1 l -4 6 l -45 21 z"/>
  <circle class="hair" cy="-106" r="14"/>
  <path class="hair" d="M -34 -44 q -12 -58 34 -58 t 34 58 z"/>
  <Shoulders/>
  children()
  <path class="hair" d="M -30 -70 q -3 -31 30 -31 t 30 31 q -14 -6 -20 -20 q -14 14 -40 20 z"/>
  <path
    class="mustard"
    d="M -19 -37 q 19 12 38 0 l 3 9 l -8 5 l 3 23 h -13 l -1 -20 q -14 0 -25 -8 z"
  />
}

view Bram(children: view()) {
  <Shoulders/>
  <path class="white" d="M -24 4 v -20 l -4 -15 h 7 l 5 13 h 32 l 5 -13 h 7 l -4 15 v 20 z"/>
  children()
  <path
    class="hair fine"
    d="M 0 -58 q -9 -5 -14 1 q -4 2 -7 -2 q 3 11 21 4 q 18 7 21 -4 q -3 4 -7 2 q -5 -6 -14 -1 z"
  />
  <path
    class="white"
    d="M -26 -86 v -14 c -18 -6 -8 -28 9 -21 c 5 -13 29 -13 34 0 c 17 -7 27 15 9 21 v 14 q -26 -7 -52 0 z"
  />
  <path class="fine" d="M -10 -100 v -8 M 10 -100 v -8"/>
}

view Tomas(children: view()) {
  <Shoulders/>
  <path class="white" d="M -15 -34 l 15 36 l 15 -36 z"/>
  children()
  <path class="tomato fine" d="M 0 -27 l -12 -6 v 13 l 24 -13 v 13 z"/>
  <path
    class="hair"
    d="M -29 -69 c -12 -22 2 -30 10 -31 c 4 -11 18 -10 22 -5 c 14 -10 22 0 20 5 c 12 4 14 18 6 31 q -2 -12 -9 -18 q -20 8 -39 0 q -8 6 -10 18 z"
  />
  <circle class="fine" cx="-12" cy="-67" r="9.5"/>
  <circle class="fine" cx="12" cy="-67" r="9.5"/>
  <path class="fine" d="M -3 -68 h 6"/>
}

view Asha(children: view()) {
  <path class="hair" d="M -38 -24 q -12 -80 38 -80 t 38 80 z"/>
  <Shoulders/>
  <path class="teal" d="M -14 -34 l 8 38 h 12 l 8 -38 z"/>
  <path d="M -19 -33 q -9 14 -3 22 M 19 -33 q 9 12 3 24"/>
  <circle class="gloom fine" cx="-21" cy="-8" r="5"/>
  children()
  <path class="hair" d="M -30 -64 q -4 -38 30 -37 q 34 -1 30 37 q -8 -24 -30 -28 q -22 4 -30 28 z"/>
  <circle class="mustard fine" cx="-30" cy="-54" r="4"/>
  <circle class="mustard fine" cx="30" cy="-54" r="4"/>
}

view Augustus(children: view()) {
  <Shoulders/>
  <path class="white" d="M -16 -34 l 16 36 l 16 -36 z"/>
  <path class="plum fine" d="M -6 -30 h 12 l -3 6 l 4 14 l -7 8 l -7 -8 l 4 -14 z"/>
  children()
  <path class="hair" d="M -26 -84 c -16 2 -16 18 -11 22 c -4 12 8 20 14 14 q -4 -18 -3 -36 z"/>
  <path class="hair" d="M 26 -84 c 16 2 16 18 11 22 c 4 12 -8 20 -14 14 q 4 -18 3 -36 z"/>
  <path class="coat" d="M -22 -90 l -3 -36 h 50 l -3 36 z"/>
  <path class="plum" d="M -22 -90 l -1 -11 h 46 l -1 11 z"/>
  <rect class="coat" x="-37" y="-93" width="74" height="8" rx="4"/>
  <circle class="fine" cx="12" cy="-67" r="9"/>
  <path class="fine" d="M 20 -62 q 6 22 -2 34"/>
}

view Nell(children: view()) {
  <Shoulders/>
  <path class="white fine" d="M -40 -22 h 80 l 4 7 h -88 z M -46 -8 h 92 v 7 h -92 z"/>
  children()
  for index in 0..4 {
    <circle class="hair" cx={32 + index} cy={-54 + index * 10} r={8 - index}/>
  }
  <path
    class="hair"
    d="M -30 -66 q -3 -22 12 -24 h 36 q 15 2 12 24 q -8 -14 -30 -16 q -22 2 -30 16 z"
  />
  <path class="mustard" d="M -26 -90 q 0 -24 26 -24 t 26 24 z"/>
  <path class="mustard" d="M -45 -72 q 8 -24 45 -24 t 45 24 q -45 -22 -90 0 z"/>
}

view Pigeon(mood: Mood?) {
  <path class="coat" d="M -36 4 c -8 -26 8 -38 12 -54 c -6 -46 54 -46 48 0 c 4 16 20 28 12 54 z"/>
  <path class="teal" d="M -26 -44 q 26 14 52 0 l 6 13 q -32 16 -64 0 z"/>
  <path class="fine" d="M -22 2 q 4 -12 -2 -22 M 22 2 q -4 -12 2 -22"/>
  for side in [-11, 11] {
    if mood is some(:delighted) | none {
      <path d="M {side - 5} -63 q 5 -7 10 0"/>
    } else {
      <circle class="white fine" cx={side} cy="-64" r="6.5"/>
      <circle class="soot flat" cx={side} cy="-63" r="2.6"/>
      <path d="M {side / 2} -75 l {side} 3"/>
    }
  }
  <path class="mustard fine" d="M -7 -55 q 7 -6 14 0 l -7 13 z"/>
  <path class="tomato" d="M -15 -84 l 2 -15 h 26 l 2 15 z M -21 -83 h 42"/>
}
