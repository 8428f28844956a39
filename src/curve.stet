// A quantity that was measured at some temperatures, and runs straight between them.
import math

pub data Point { kelvin: F64, value: F64 }

// The points are in order of rising temperature. Nothing is known beyond the first and the last.
pub data Curve { points: List<Point> } where points.size >= 2

pub fn Curve.coldest(self) -> F64 { @points[0].kelvin }
pub fn Curve.warmest(self) -> F64 { @points[@points.size - 1].kelvin }

// This is false for NaN.
pub fn Curve.covers(self, kelvin: F64) -> Bool { @coldest() <= kelvin <= @warmest() }

// Returns the index of the point that starts the segment with `kelvin` in it.
fn Curve.segment(self, kelvin: F64) -> Size {
  require @covers(kelvin)

  @points[1..@points.size - 1].partition_point(point => point.kelvin <= kelvin)
}

// At one of the points, this is the slope on its warm side, if there is one.
pub fn Curve.slope_at(self, kelvin: F64) -> F64 {
  at = @segment(kelvin)
  (from, to) = (@points[at], @points[at + 1])
  (to.value - from.value) / (to.kelvin - from.kelvin)
}

pub fn Curve.value_at(self, kelvin: F64) -> F64 {
  at = @segment(kelvin)
  (from, to) = (@points[at], @points[at + 1])
  share = (kelvin - from.kelvin) / (to.kelvin - from.kelvin)
  from.value * (1.0 - share) + to.value * share
}

// Returns the area under the curve, which is negative if `to` is colder than `from`.
pub fn Curve.integral(self, from: F64, to: F64) -> F64 {
  (low, high) = if from <= to { (from, to) } else { (to, from) }
  var area = math.ExactSum.new(), left = Point { kelvin: low, value: @value_at(low) }
  for right in @points[@segment(low) + 1..@segment(high) + 1] {
    area.add(trapezoid(left, right))
    left = right
  }

  area.add(trapezoid(left, Point { kelvin: high, value: @value_at(high) }))
  if from <= to { area.value() } else { -area.value() }
}

fn trapezoid(left: Point, right: Point) -> F64 {
  (right.kelvin - left.kelvin) * (left.value + right.value) / 2.0
}
