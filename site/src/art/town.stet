// The town's buildings and countryside. A building is about 80 units wide, and stands on y = 28.
import ../rules/lives { Stop }
import ./geometry { Curve }
import ./layout { Sheet }

const tree_spots: List<(F64, F64)> = [
  (14.0, 28.0), (19.0, 33.0), (26.0, 27.0), (33.0, 80.0), (15.0, 82.0),
  (62.0, 83.0), (85.0, 79.0), (-7.0, 30.0), (107.0, 78.0), (58.0, 22.0),
]

pub view Countryside(sheet: Sheet) {
  live river = Curve {
    start: sheet.point(66.0, -30.0),
    control: sheet.point(66.0, 38.0),
    end: sheet.point(116.0, 27.0),
  }

  // The river runs on past the sheet, since the window round it may be larger.
  live course = "M {sheet.point(66.0, -160.0).text()} L {@river.start.text()}"
    + " Q {@river.control.text()} {@river.end.text()} L {sheet.point(200.0, 14.0).text()}"

  <g aria-hidden="true">
    <path class="river-bank" d={@course}/>
    <path class="river" d={@course}/>
    <path class="ripples" d={@course}/>
    for index, spot in tree_spots key index {
      <g class="distant" transform="{sheet.point(spot.0, spot.1).translation()} scale(0.7)">
        <Tree/>
      </g>
    }
  </g>
}

view Tree() {
  <g class="ink">
    <path class="wood" d="M -3 28 v -24 h 6 v 24 z"/>
    <path
      class="leaf"
      d="M -12 10 a 11 11 0 0 1 -4 -19 a 12 12 0 0 1 16 -13 a 12 12 0 0 1 16 13 a 11 11 0 0 1 -4 19 z"
    />
  </g>
}

pub view Building(stop: Stop) {
  <g class="ink">
    match stop {
      :post_office => <PostOffice/>
      :water_tower => <WaterTower/>
      :bank => <Bank/>
      :town_hall => <TownHall/>
      :park => <Park/>
      :market => <Market/>
      :chapel => <Chapel/>
      :school => <School/>
      else => <Houses/>
    }
  </g>
}

view PostOffice() {
  <path class="white" d="M -34 28 v -46 h 68 v 46 z"/>
  <path class="tomato" d="M -39 -18 l 9 -16 h 60 l 9 16 z"/>
  <path class="teal" d="M 8 28 v -26 a 9 9 0 0 1 18 0 v 26 z"/>
  <path class="sky fine" d="M -27 -6 h 26 v 18 h -26 z l 13 10 l 13 -10"/>
}

view WaterTower() {
  <path class="stone" d="M -20 28 l 6 -40 h 28 l 6 40 z"/>
  <path class="fine" d="M -16 -4 l 34 24 M 16 -4 l -34 24"/>
  <rect class="sky" x="-26" y="-38" width="52" height="30" rx="6"/>
  <path class="teal" d="M -30 -36 l 30 -16 l 30 16 z"/>
  <path class="fine" d="M -18 -22 q 4.5 -5 9 0 t 9 0 t 9 0 t 9 0"/>
}

view Bank() {
  <path class="stone" d="M -32 24 v -42 h 64 v 42 z"/>
  <path class="white" d="M -28 22 v -38 h 9 v 38 z M -12 22 v -38 h 9 v 38 z"/>
  <path class="white" d="M 3 22 v -38 h 9 v 38 z M 19 22 v -38 h 9 v 38 z"/>
  <path class="white" d="M -39 -16 l 39 -24 l 39 24 z M -38 28 v -7 h 76 v 7 z"/>
  <circle class="mustard fine" cy="-25" r="5"/>
}

view Houses() {
  <path class="butter" d="M -44 28 v -32 h 30 v 32 z"/>
  <path class="teal" d="M -48 -4 l 19 -20 l 19 20 z"/>
  <path class="sky" d="M 14 28 v -36 h 30 v 36 z"/>
  <path class="plum" d="M 10 -8 l 19 -20 l 19 20 z"/>
  <path class="rose" d="M -16 28 v -50 h 32 v 50 z"/>
  <path class="tomato" d="M -21 -22 l 21 -22 l 21 22 z M -5 28 v -17 h 10 v 17 z"/>
  <path
    class="white fine"
    d="M -5 -13 h 10 v 11 h -10 z M -35 5 h 10 v 10 h -10 z M 25 2 h 10 v 10 h -10 z"
  />
}

view TownHall() {
  <path class="butter" d="M -42 28 v -36 h 84 v 36 z"/>
  <path class="teal" d="M -46 -8 l 8 -11 h 76 l 8 11 z"/>
  <path class="butter" d="M -14 28 v -64 h 28 v 64 z"/>
  <path class="teal" d="M -17 -36 a 17 15 0 0 1 34 0 z"/>
  <circle class="white fine" cy="-21" r="8"/>
  <path class="fine" d="M 0 -26 v 5 h 4"/>
  <path class="tomato" d="M -7 28 v -16 a 7 7 0 0 1 14 0 v 16 z"/>
  <path class="white fine" d="M -33 2 h 10 v 14 h -10 z M 23 2 h 10 v 14 h -10 z"/>
}

view Park() {
  <ellipse class="leaf" cy="10" rx="46" ry="21"/>
  <g transform="translate(-27 -16)"><Tree/></g>
  <g transform="translate(29 -12) scale(0.85)"><Tree/></g>
  <ellipse class="sky" cy="17" rx="18" ry="7"/>
  <path class="sky fine" d="M 0 16 q -2 -26 -12 -16 q 4 -18 12 -6 q 8 -12 12 6 q -10 -10 -12 16 z"/>
}

view Market() {
  <path class="white" d="M -33 28 v -46 h 66 v 46 z"/>
  <circle class="tomato fine" cx="-20" cy="5" r="6"/>
  <circle class="mustard fine" cx="-7" cy="4" r="7"/>
  <circle class="leaf fine" cx="8" cy="4" r="7"/>
  <circle class="plum fine" cx="21" cy="5" r="6"/>
  <path class="wood" d="M -37 28 v -20 h 74 v 20 z"/>
  <path
    class="white"
    d="M -40 -16 l 10 -20 h 60 l 10 20 a 8 7 0 0 1 -16 0 h -16 a 8 7 0 0 1 -16 0 z"
  />
  <path class="tomato" d="M -40 -16 l 10 -20 h 12 l -6 20 a 8 7 0 0 1 -16 0 z"/>
  <path class="tomato" d="M -8 -16 l 2 -20 h 12 l 2 20 a 8 7 0 0 1 -16 0 z"/>
  <path class="tomato" d="M 24 -16 l -6 -20 h 12 l 10 20 a 8 7 0 0 1 -16 0 z"/>
}

view Chapel() {
  <path class="white" d="M -32 28 v -30 h 64 v 30 z"/>
  <path class="plum" d="M -37 -2 l 12 -14 h 50 l 12 14 z"/>
  <path class="white" d="M -13 28 v -54 h 26 v 54 z"/>
  <path class="plum" d="M -17 -26 l 17 -26 l 17 26 z"/>
  <path class="wood" d="M -7 28 v -14 a 7 8 0 0 1 14 0 v 14 z"/>
  <path class="rose fine" d="M 0 -3 c -14 -9 -5 -18 0 -11 c 5 -7 14 2 0 11 z"/>
}

view School() {
  <path class="tomato" d="M -38 28 v -38 h 76 v 38 z"/>
  <path class="white" d="M -8 -26 v -14 l 8 -7 l 8 7 v 14 z"/>
  <path class="mustard fine" d="M -4 -31 q 0 -8 4 -8 t 4 8 z"/>
  <path class="stone" d="M -43 -10 l 13 -17 h 60 l 13 17 z"/>
  <path class="white fine" d="M -30 0 h 15 v 15 h -15 z M 15 0 h 15 v 15 h -15 z"/>
  <path class="teal" d="M -7 28 v -24 h 14 v 24 z"/>
}
