// Where each stop and part is drawn on its life's map.
import ../rules/lives { Part, Stop }
import ./geometry { Curve, Point }

// A map flows from left to right on a wide screen, and from top to bottom on a narrow one.
pub table Sheet | width: F64 | height: F64 {
  wide          | 900.0      | 440.0
  tall          | 440.0      | 660.0
}

// `along` follows the flow and `across` crosses it. Each runs from 0 to 100.
pub fn Sheet.point(self, along: F64, across: F64) -> Point {
  match self {
    :wide => Point { x: 80.0 + along * 7.4, y: 74.0 + across * 2.96 }
    :tall => Point { x: 76.0 + across * 2.88, y: 54.0 + along * 5.36 }
  }
}

pub fn Sheet.position(self, stop: Stop) -> Point {
  (along, across) = spot(stop)
  @point(along, across)
}

pub fn Sheet.curve(self, part: Part) -> Curve {
  (from, to) = (spot(part.from), spot(part.to))
  control = @point((from.0 + to.0) / 2.0, (from.1 + to.1) / 2.0 + bow(part))
  Curve { start: @position(part.from), control, end: @position(part.to) }
}

table spot(stop: Stop) -> (F64, F64) {
  :post_office or :critic or :mrs_pry or :heart or :street => (0.0, 2.0)
  :water_tower or :mornings          => (0.0, 52.0)
  :bank or :sister or :ovens or :library or :clinic => (0.0, 98.0)
  :estate or :sea                    => (0.0, 10.0)
  :ticker or :coastguard             => (0.0, 90.0)

  :houses                            => (38.0, 0.0)
  :bus_queue                         => (48.0, 0.0)
  :evenings                          => (48.0, 36.0)
  :boat                              => (46.0, 50.0)
  :park                              => (60.0, 52.0)
  :desk or :diary or :counting_house => (52.0, 64.0)
  :shop                              => (50.0, 70.0)
  :town_hall                         => (48.0, 100.0)

  :market or :lying_awake or :funny_looks or :drawer or :nerves or :roses or :lender => (100.0, 0.0)
  :chapel or :novel or :till or :sam or :patients or :vault or :hull => (100.0, 50.0)
  :school or :rent or :bedtime or :savings or :luis or :niece or :maggie => (100.0, 100.0)
}

// How far a part bends to one side, which keeps its name clear of its neighbors'.
table bow(part: Part) -> F64 {
  :letters or :interest        => -22.0
  :notes or :daydreams or :watering or :reviews or :favors or :haul => -10.0
  :verses or :walk_home or :tango or :card or :postcards => 22.0
  :pep_talks or :bake or :rounds or :tips or :wages or :forecast or :small_talk => 12.0
  :back_lane or :bridge_street => 0.0
  :early_start or :water_main or :taxes or :bun_order or :call_fees or :rents => 8.0
  _                            => -6.0
}

test "no two things on a map are drawn on top of each other" {
  for sheet in Sheet.all {
    for life in lives.Life.all {
      points = life.stops().map(stop => sheet.position(stop))
        + life.parts().map(part => sheet.curve(part).middle())
      for index, point in points {
        expect points[..index].all(other => other.distance_to(point) > 70.0)
      }
    }
  }
}
