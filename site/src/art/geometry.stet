// Points and curves, in a drawing's own units.

pub data Point { x: F64, y: F64 }

pub fn Point.toward(self, other: Point, fraction: F64) -> Point {
  Point { x: @x + (other.x - @x) * fraction, y: @y + (other.y - @y) * fraction }
}

pub fn Point.distance_to(self, other: Point) -> F64 {
  (across, down) = (other.x - @x, other.y - @y)
  (across * across + down * down).sqrt()
}

pub fn Point.text(self) -> Text { "{@x.to_fixed(1)} {@y.to_fixed(1)}" }

// The transform that brings a drawing's origin to this point.
pub fn Point.translation(self) -> Text { "translate({@text()})" }

// A quadratic Bézier curve.
pub data Curve { start: Point, control: Point, end: Point }

pub fn Curve.at(self, fraction: F64) -> Point {
  @start.toward(@control, fraction).toward(@control.toward(@end, fraction), fraction)
}

pub fn Curve.middle(self) -> Point { @at(0.5) }

pub fn Curve.first_half(self) -> Curve {
  Curve { start: @start, control: @start.toward(@control, 0.5), end: @middle() }
}

pub fn Curve.second_half(self) -> Curve {
  Curve { start: @middle(), control: @control.toward(@end, 0.5), end: @end }
}

pub fn Curve.path(self) -> Text { "M {@start.text()} Q {@control.text()} {@end.text()}" }

test "a curve's halves follow the curve" {
  arch = Curve {
    start: Point { x: 0.0, y: 0.0 },
    control: Point { x: 40.0, y: 80.0 },
    end: Point { x: 80.0, y: 0.0 },
  }

  expect arch.first_half().path() == "M 0.0 0.0 Q 20.0 40.0 40.0 40.0"
  expect arch.second_half().middle() == arch.at(0.75)
}
