// With three turns, the coil is 85 wide.
const coil = Spiral(Sky { year_days: 40, moon_quarter_days: 40, market_days: 5, charted_days: 120 })

fn is_at(point: Point, x: F64, y: F64) -> Bool { (point.x - x).hypot(point.y - y) < 0.001 }

test "a year is one clockwise turn from the top" {
  expect is_at(coil.point(0.0, 0.0), 0.0, -134.0)
  expect is_at(coil.point(10.0, 0.0), 155.25, 0.0)
  expect is_at(coil.point(20.0, 0.0), 0.0, 176.5)
  expect is_at(coil.point(40.0, 0.0), 0.0, -219.0)
}

test "the last charted day ends at the rim" { expect is_at(coil.point(120.0, 1.0), 0.0, -474.0) }
