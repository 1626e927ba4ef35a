// Toast, and the knife that puts things on it.
import ../rules/troubles { Slice }
import ./trouble_art { TroubleArt }

// This just fits a slice, which is drawn round the origin.
pub const slice_box = "-58 -56 116 112"

// Its spread is the color of its flavor.
pub view Toast(slice: Slice) {
  <g class="ink {slice.flavor.name}">
    <path
      class="wood"
      d="M -44 46 v -56 c -20 -14 -8 -42 44 -42 s 64 28 44 42 v 56 q 0 6 -6 6 h -76 q -6 0 -6 -6 z"
    />
    <path class="crumb flat" d="M -37 45 v -59 c -17 -9 -8 -31 37 -31 s 54 22 37 31 v 59 z"/>
    <path
      class="spread flat"
      d="M -31 -14 c -10 -22 20 -26 34 -24 c 26 -2 36 10 27 24 c -3 14 5 30 1 44 c -4 14 -24 6 -36 9 c -20 3 -28 -2 -27 -18 c 1 -12 4 -24 1 -35 z"
    />
    <g transform="translate(0 5) scale(0.82)"><TroubleArt trouble={slice.trouble}/></g>
  </g>
}

pub view Knife() {
  <g class="ink">
    <path class="white" d="M 10 -7 h -52 q -16 2 -14 9 q 4 9 30 8 h 36 z"/>
    <rect class="tomato" x="8" y="-8" width="48" height="15" rx="7"/>
  </g>
}
