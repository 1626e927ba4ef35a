// Where each stop and part is drawn on its life's map.
import ../rules/lives { Part, Stop }
import ./geometry { Curve, Point }

// A map flows from left to right on a wide screen, and from top to bottom on a narrow one. A
// low window, such as a laptop's, has room to draw it longer.
pub table Sheet | width: F64 | height: F64 | trouble_scale: F64 = 1.0 {
  wide          | 900.0      | 440.0
  long          | 1080.0     | 440.0
  tall          | 440.0      | 680.0       | 0.8
}

// `along` follows the flow and `across` crosses it. Each runs from 0 to 100.
pub fn Sheet.point(self, along: F64, across: F64) -> Point {
  match self {
    :wide | :long => Point { x: 80.0 + along * (@width - 160.0) / 100.0, y: 74.0 + across * 2.96 }
    :tall => Point { x: 76.0 + across * 2.88, y: 60.0 + along * 5.55 }
  }
}

pub fn Sheet.position(self, stop: Stop) -> Point {
  (along, across) = spot(stop)
  @point(along, across)
}

pub fn Sheet.curve(self, part: Part) -> Curve {
  (from, to) = (spot(part.from), spot(part.to))
  control = @point((from.0 + to.0) / 2.0, (from.1 + to.1) / 2.0 + bow(part))
  Curve { start: @position(part.from), control, end: @position(part.to) }
}

// A part's name, which drops its "the" where there's little room.
pub fn Sheet.name_of(self, part: Part) -> Str {
  if self == :tall { part.label.strip_prefix("the ") else part.label } else { part.label }
}

// Text can't be measured while it's drawn, so a name's width goes by the count of its letters.
pub fn Sheet.name_width(self, part: Part) -> F64 { F64(@name_of(part).char_count()) * 6.6 + 16.0 }

table spot(stop: Stop) -> (F64, F64) {
  :post_office or :critic or :mrs_pry or :heart or :street => (0.0, 2.0)
  :water_tower or :mornings          => (0.0, 52.0)
  :bank or :sister or :ovens or :library or :clinic => (0.0, 98.0)
  :estate or :sea                    => (0.0, 10.0)
  :ticker or :coastguard             => (0.0, 90.0)

  :houses                            => (44.0, 0.0)
  :bus_queue                         => (48.0, 0.0)
  :evenings                          => (48.0, 36.0)
  :boat                              => (46.0, 50.0)
  :park                              => (58.0, 52.0)
  :desk or :diary or :counting_house => (52.0, 64.0)
  :shop                              => (50.0, 70.0)
  :town_hall                         => (48.0, 100.0)

  :market or :lying_awake or :funny_looks or :drawer or :nerves or :roses or :lender => (100.0, 0.0)
  :chapel or :novel or :till or :sam or :patients or :vault or :hull => (100.0, 50.0)
  :school or :rent or :bedtime or :savings or :luis or :niece or :maggie => (100.0, 100.0)
}

// How far a part bends to one side, which keeps its name clear of its neighbors'.
table bow(part: Part) -> F64 {
  :letters or :interest or :notes  => -22.0
  :daydreams or :watering or :haul => -10.0
  :verses or :walk_home or :tango or :card or :postcards => 22.0
  :pep_talks or :bake or :rounds or :tips or :wages or :forecast or :small_talk => 12.0
  :back_lane or :bridge_street or :early_start => 0.0
  :water_main or :taxes or :bun_order or :call_fees or :rents => 8.0
  _                                => -4.0
}

test "no two things on a map are drawn on top of each other" {
  for sheet in Sheet.all {
    for life in lives.Life.all {
      points = life.stops().map(stop => sheet.position(stop))
        + life.parts().map(part => sheet.curve(part).middle())
      for index, point in points {
        expect points[..index].all(other => other.distance_to(point) > 70.0)
      }
    }
  }
}

test "no part's name runs into another's" {
  for sheet in Sheet.all {
    for part in Part.all {
      for other in part.life().parts().filter(it => it != part) {
        (here, there) = (sheet.curve(part).middle(), sheet.curve(other).middle())
        room_needed = (sheet.name_width(part) + sheet.name_width(other)) / 2.0
        expect (here.y - there.y).abs() > 24.0 or (here.x - there.x).abs() > room_needed
      }
    }
  }
}
