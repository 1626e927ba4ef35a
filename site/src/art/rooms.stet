// The backdrops of the episodes. Each is 300 by 230 units, with a table from y = 200 down.
import ../rules/lives { Life }
import ./town { Building }

pub view CafeRoom() {
  <g class="ink">
    <path class="white flat" d="M 0 130 h 300 v 80 h -300 z"/>
    for column in 0..15 {
      <rect
        class="teal flat"
        x={column * 20}
        y={130 + column % 2 * 20}
        width="20"
        height="20"
        opacity="0.4"
      />
    }
    <path d="M 0 130 h 300"/>
    <path class="white" d="M 22 172 h 30 v 14 q 0 14 -15 14 t -15 -14 z"/>
    <path d="M 52 177 c 14 0 10 15 -1 14"/>
    <path class="fine" d="M 31 165 q -5 -6 0 -11 t 0 -10 M 42 165 q -5 -6 0 -11 t 0 -10"/>
  </g>
}

pub view Room(life: Life) {
  <g class="ink">
    match life {
      :town => <Rooftops/>
      :odile => <Garret/>
      :bram => <Bakery/>
      :tomas => <Library/>
      :asha => <Clinic/>
      :augustus => <Mansion/>
      :nell => <Harbor/>
    }
  </g>
}

pub view Tabletop() {
  <rect class="ink wood" x="-5" y="200" width="310" height="40"/>
}

view Rooftops() {
  <path class="sky flat" d="M 0 0 h 300 v 200 h -300 z"/>
  <path class="leaf" d="M -5 150 q 80 -40 160 -5 t 150 -10 v 70 h -310 z"/>
  <g transform="translate(48 135) scale(0.9)"><Building stop={:houses}/></g>
  <g transform="translate(255 135) scale(0.9)"><Building stop={:town_hall}/></g>
}

view Garret() {
  <path class="sky" d="M 18 160 v -56 a 32 32 0 0 1 64 0 v 56 z"/>
  <path d="M 50 72 v 88 M 18 116 h 64"/>
  <path class="white" d="M 240 176 v -36 h 36 v 36 z"/>
  <path class="fine" d="M 246 149 h 24 M 246 157 h 15"/>
  <path class="teal" d="M 224 200 l 8 -28 h 52 l 8 28 z"/>
  <path d="M 238 183 h 42 M 235 192 h 48" stroke-dasharray="1 6"/>
}

view Bakery() {
  for y in [110, 160] {
    for x in [20, 54, 246, 280] {
      <path
        class="mustard fine"
        d="M {x - 15} {y} q -3 -21 15 -21 t 15 21 z m 8 -14 l 4 6 m 6 -8 l 4 6"
      />
    }
    <path class="wood" d="M -5 {y} h 310 v 7 h -310 z"/>
  }
}

view Library() {
  for y in [112, 166] {
    for book in 0..20 {
      height = 26 + (book * 7 + y) % 13
      <rect
        class={match (book + y) % 4 {
          0 => "rose fine"
          1 => "teal fine"
          2 => "butter fine"
          else => "gloom fine"
        }}
        x={book * 15}
        y={y - height}
        width="14"
        height={height}
        opacity="0.6"
      />
    }
    <path class="wood" d="M -5 {y} h 310 v 7 h -310 z"/>
  }
}

view Clinic() {
  <path class="white" d="M 18 82 h 54 v 84 h -54 z"/>
  <path d="M 52 92 h -14 v 22 h 14 M 38 103 h 11"/>
  <path d="M 28 128 h 36" stroke-dasharray="6 8"/>
  <path class="fine" d="M 28 142 h 36 M 28 154 h 36" stroke-dasharray="3 5"/>
  <rect class="white" x="230" y="152" width="56" height="48" rx="6"/>
  <path class="teal fine" d="M 253 162 h 10 v 9 h 9 v 10 h -9 v 9 h -10 v -9 h -9 v -10 h 9 z"/>
}

view Mansion() {
  <path class="tomato" d="M -5 -5 h 50 q 0 90 -32 130 q 16 30 12 80 h -30 z"/>
  <path class="mustard fine" d="M -5 120 h 20 v 9 h -20 z"/>
  <rect class="gloom" x="224" y="126" width="68" height="74" rx="6"/>
  <circle class="mustard" cx="258" cy="162" r="16"/>
  <path d="M 258 141 v 42 M 237 162 h 42"/>
}

view Harbor() {
  <path
    class="teal"
    d="M -5 150 q 15 -12 30 0 t 30 0 t 30 0 t 30 0 t 30 0 t 30 0 t 30 0 t 30 0 t 30 0 t 30 0 t 30 0 v 60 h -330 z"
  />
  <path class="white" d="M 44 140 v -66 l 32 60 h -32 M 40 88 l -24 46 h 24 z"/>
  <path class="tomato" d="M 10 140 h 70 l -12 20 h -48 z"/>
  <path class="white" d="M 250 170 l 6 -66 h 20 l 6 66 z"/>
  <path class="tomato" d="M 252 146 l 2 -20 h 24 l 2 20 z M 253 90 l 13 -11 l 13 11 z"/>
  <path class="butter" d="M 257 104 v -14 h 18 v 14 z"/>
}
