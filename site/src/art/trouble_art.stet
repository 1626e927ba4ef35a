// The six troubles. Each fits in a circle of about 45 units round the origin.
import ../rules/troubles { Trouble }
import ./stream { Car }

pub view TroubleArt(trouble: Trouble) {
  <g class="ink" data-trouble={trouble.name}>
    match trouble {
      :jam => <Jam/>
      :goose => <Goose/>
      :pipe => <Pipe/>
      :purse => <Purse/>
      :meeting => <Meeting/>
      :carousel => <Carousel/>
    }
  </g>
}

view Jam() {
  <g class="flash">
    <path d="M -30 -28 l -7 -7 M 26 -30 l 7 -7 M 34 -20 l 10 -3 M -36 -17 l -9 -3"/>
  </g>
  <g transform="translate(-22 14) rotate(-8) scale(1.25)"><Car color="teal"/></g>
  <g transform="translate(22 14) rotate(10) scale(-1.25 1.25)"><Car color="butter"/></g>
  <g class="jiggle">
    <g transform="translate(0 -11) rotate(-12) scale(1.4)"><Car color="tomato"/></g>
  </g>
}

view Goose() {
  <path class="mustard fine" d="M 0 18 v 10 l -9 3 h 13 v -13 M 12 18 v 10 l -7 3 h 12 l -1 -13"/>
  <path
    class="white"
    d="M -20 -26 c -4 -16 20 -20 18 -2 c -1 10 -6 17 0 21 c 10 -5 24 -2 36 -10 c 4 26 -10 39 -30 39 c -26 0 -26 -20 -18 -34 c 3 -6 2 -12 -6 -14 z"
  />
  <g class="jiggle"><path class="stone fine" d="M 0 3 q 14 -4 25 -4 q -4 17 -22 13"/></g>
  <path class="mustard fine" d="M -19 -33 l -15 -2 l 12 7 l -11 5 l 15 -1 z"/>
  <circle class="soot flat" cx="-12" cy="-30" r="1.8"/>
  <path class="fine" d="M -16 -33 l 8 -3"/>
  <g class="flash"><path class="fine" d="M -39 -38 l -6 -4 M -40 -29 h -8 M -38 -20 l -6 4"/></g>
}

view Pipe() {
  <g class="gush">
    <path
      class="sky"
      d="M -5 10 q -4 -26 -16 -22 q -14 4 -11 -9 q 4 -11 18 -6 q 0 -14 14 -14 t 14 14 q 14 -5 18 6 q 3 13 -11 9 q -12 -4 -16 22 z"
    />
    <path class="fine" d="M 0 -4 v -24 M -7 -14 q -4 -8 -13 -7 M 7 -14 q 4 -8 13 -7"/>
  </g>
  <path
    class="gloom"
    d="M -36 6 h 28 l 4 6 l -6 4 l 5 7 h -31 z M 36 6 h -28 l -3 5 l 6 5 l -4 7 h 29 z"
  />
  <path class="stone" d="M -41 2 h 8 v 25 h -8 z M 33 2 h 8 v 25 h -8 z"/>
  <g class="fall"><path class="sky fine" d="M 0 18 c 8 10 3 13 0 13 s -8 -3 0 -13 z"/></g>
}

view Purse() {
  <g class="fall"><circle class="mustard fine" cx="9" cy="20" r="7"/></g>
  <circle class="mustard fine" cx="-4" cy="-32" r="4"/>
  <circle class="mustard fine" cx="4" cy="-32" r="4"/>
  <path
    class="plum"
    d="M -19 -22 c -20 26 -14 42 10 42 h 8 l 3 -9 l 5 5 l 4 -8 l 5 9 c 16 -5 14 -22 1 -39 z"
  />
  <rect class="mustard" x="-22" y="-28" width="44" height="8" rx="4"/>
  <path class="rose fine" d="M -18 -4 l 12 -2 l 2 12 l -12 2 z"/>
  <ellipse class="mustard fine" cx="27" cy="27" rx="8" ry="4"/>
  <ellipse class="mustard fine" cx="-8" cy="29" rx="8" ry="4"/>
}

view Meeting() {
  <g class="spin">
    <circle r="40" class="flat"/>
    for seat in 0..5 {
      <g transform="rotate({seat * 72}) translate(0 -28)">
        <ellipse class={if seat % 2 == 0 { "teal fine" } else { "plum fine" }} rx="13" ry="8"/>
        <circle class={if seat % 2 == 0 { "stone fine" } else { "wood fine" }} cy="-1" r="6.5"/>
      </g>
    }
    <circle class="wood" r="21"/>
    for seat in 0..5 {
      <path class="white fine" transform="rotate({seat * 72})" d="M -4 -18 h 8 v 9 h -8 z"/>
    }
  </g>
}

view Carousel() {
  <path class="butter" d="M -5 22 v -36 h 10 v 36 z"/>
  <g class="ride"><Horse/></g>
  <g class="ride opposite"><Horse/></g>
  <rect class="teal" x="-37" y="21" width="74" height="9" rx="4"/>
  <path class="butter fine" d="M 0 -34 v -12 l 12 4 l -12 4"/>
  <path
    class="rose"
    d="M -38 -14 l 38 -22 l 38 22 a 9.5 7 0 0 1 -19 0 a 9.5 7 0 0 1 -19 0 a 9.5 7 0 0 1 -19 0 a 9.5 7 0 0 1 -19 0 z"
  />
  <path
    class="white fine"
    d="M 0 -36 l -19 22 a 9.5 7 0 0 0 19 0 z M 0 -36 l 38 22 a 9.5 7 0 0 1 -19 0 z"
  />
}

view Horse() {
  <path class="fine" d="M 0 -14 v 36"/>
  <path
    class="white fine"
    d="M -12 16 l 2 -11 h 13 l 3 -9 l 9 5 l -1 3 l -4 -1 l -1 6 l 4 6 h -4 l -4 -4 h -9 l -3 5 z"
  />
}
