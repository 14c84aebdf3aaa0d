// Where things go on the spiral. One turn is one year of the sun, clockwise from the top, so each
// season keeps to its own quarter. A place is given by a day, which may be a fraction, and a lane,
// which runs from 0 at the inner edge of the coil to 1 at its outer edge.
import math { tau }
import ./sky { Sky }

pub const hub_radius = 134.0
pub const rim_radius = 474.0

pub data Point { x: F64, y: F64 }

pub fn Point.text(self) -> Text { "{@x.to_fixed(1)} {@y.to_fixed(1)}" }

// A step of this length from the point, clockwise round the hub.
pub fn Point.clockwise(self, length: F64) -> Point {
  scale = length / @x.hypot(@y)
  Point { x: -@y * scale, y: @x * scale }
}

pub fn polar(turns: F64, radius: F64) -> Point {
  Point { x: radius * (turns * tau).sin(), y: -radius * (turns * tau).cos() }
}

// `pitch` is the width of the coil.
pub data Spiral { year_days: F64, pitch: F64 }

pub fn Spiral.new(sky: Sky) -> Spiral {
  turns = F64(sky.charted_days) / F64(sky.year_days)
  Spiral { year_days: F64(sky.year_days), pitch: (rim_radius - hub_radius) / (turns + 1.0) }
}

pub fn noon(day: Int) -> F64 { F64(day) + 0.5 }

pub fn Spiral.point(self, day: F64, lane: F64) -> Point {
  turns = day / @year_days
  polar(turns, hub_radius + @pitch * (turns + lane))
}

pub fn Spiral.day_width(self, day: F64, lane: F64) -> F64 {
  place = @point(day, lane)
  tau * place.x.hypot(place.y) / @year_days
}

fn Spiral.points(self, from: F64, to: F64, lane: F64) -> Text {
  steps = ((to - from).abs() * 3.0).ceil().to_int_clamped(1, 2000)
  days = List.filled_by(steps + 1, step => from + (to - from) * F64(step) / F64(steps))
  days.map(day => @point(day, lane).text()).join(" ")
}

// An SVG path along one lane.
pub fn Spiral.line(self, from: F64, to: F64, lane: F64) -> Text { "M{@points(from, to, lane)}" }

// An SVG path round all that lies between two days and two lanes.
pub fn Spiral.band(self, from: F64, to: F64, inner: F64, outer: F64) -> Text {
  "M{@points(from, to, inner)} {@points(to, from, outer)}Z"
}

// A path for a label that's centered on a day. In the lower half it runs backward, so that the
// label isn't upside down.
pub fn Spiral.label_line(self, day: F64, lane: F64) -> Text {
  half_length = if @point(day, lane).y > 0.0 { -5.0 } else { 5.0 }
  @line(day - half_length, day + half_length, lane)
}
