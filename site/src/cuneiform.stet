// Numbers as a Babylonian scribe pressed them: a corner wedge for each ten, and an upright one for
// each unit, stacked in rows of three.

pub data Wedge { is_ten: Bool, x: F64, y: F64, height: F64 }

const numeral_height = 30.0
const ten_width = 17.0
const unit_width = 11.0

// The numeral hangs from y = 0, and is centered on x = 0.
pub fn wedges(number: Int) -> List<Wedge> {
  (tens, units) = (number / 10, number % 10)
  tens_width = F64(tens) * ten_width
  left = -(tens_width + F64(min(units, 3)) * unit_width) / 2.0
  var pressed = List<Wedge>()
  for ten in 0..tens {
    x = left + (F64(ten) + 0.5) * ten_width
    pressed.push(Wedge { is_ten: true, x, y: 0.0, height: numeral_height })
  }

  for unit in 0..units {
    height = numeral_height / F64(units.ceil_div(3))
    x = left + tens_width + (F64(unit % 3) + 0.5) * unit_width
    pressed.push(Wedge { is_ten: false, x, y: F64(unit / 3) * height, height })
  }

  pressed
}

// An SVG path round the wedge.
pub fn Wedge.outline(self) -> Text {
  if @is_ten {
    "M{@x - 8.0} 15L{@x + 7.0} 2Q{@x - 2.0} 15 {@x + 7.0} 28Z"
  } else {
    "M{@x - 5.0} {@y}h10l-3.8 6L{@x} {@y + @height}L{@x - 1.2} {@y + 6.0}Z"
  }
}

test "a numeral's wedges add up to its number" {
  number = each(1..=42)
  expect wedges(number).sum(wedge => if wedge.is_ten { 10 } else { 1 }) == number
}

expect wedges(4).map(wedge => (wedge.x, wedge.y))
  == [(-11.0, 0.0), (0.0, 0.0), (11.0, 0.0), (-11.0, 15.0)]
