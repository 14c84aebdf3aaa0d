// The band of clay months, which slides along under the sky.
import ./calendar { Date }
import ./game
import ./spiral { Spiral }
import ./stretch { Stretch }
import ./words { month_title, signed }

const band_inner = 0.05
const band_outer = 0.51
pub const band_middle = 0.28

// This much of a day is left bare at each end of a month, to show the joint.
const joint = 0.07

pub view MonthBand(stretches: List<Stretch>) {
  for index, stretch in stretches key index { <MonthTile index={index} stretch={stretch}/> }
}

view MonthTile(index: Int, stretch: Stretch) {
  month = game.calendar.months.get(index) else return
  title = month_title(game.world, index)
  change = month.days - game.world.month_days
  (from, to) = room_for_name(index, stretch)

  <g
    class="month"
    class.odd-year={index / game.world.months_a_year % 2 == 1}
    class.fixed={index < game.fixed_count}
    role="button"
    aria-label={title}
    aria-description={if index < game.fixed_count { "Fixed by a pin" }}
    aria-pressed={index == game.month}
    tabindex="-1"
    on.click={game.choose_month(index)}
    on.keydown.enter={game.choose_month(index)}
  >
    <path class="tile" d={outline(stretch.start, stretch.end)}/>
    <g class.changed={change != 0}>
      <Label
        id="month-{index}"
        from={from}
        to={to}
        text={if change == 0 { title } else { "{title} {signed(change)}" }}
      />
    </g>
    if stretch.leap_end - stretch.end > 2.0 * joint {
      <path class="leap" d={outline(stretch.end, stretch.leap_end)}/>
      <Label id="leap-{index}" from={stretch.end} to={stretch.leap_end} text="Leap"/>
    }
  </g>
}

fn outline(from: F64, to: F64) -> Text {
  Spiral(game.sky).band(from + joint, to - joint, band_inner, band_outer)
}

// A label shrinks where it has to, going by letters that are about half as wide as they're tall.
view Label(id: HtmlName, from: F64, to: F64, text: Str) {
  coil = Spiral(game.sky)
  middle = (from + to) / 2.0
  room = (to - from) * coil.day_width(middle, band_middle)
  size = (1.85 * room / F64(text.char_count())).clamp(0.0, coil.pitch * 0.25)

  <path id={id} fill="none" d={coil.label_line(middle, band_middle)}/>
  <text font-size={size.round_to(1)}>
    <textPath href="#{id}" startOffset="50%">{text}</textPath>
  </text>
}

pub fn has_room_before(date: Date) -> Bool { date.day * 2 > game.world.month_days }

// A month's name goes on whichever side of its festival has more room, clear of the marker and of
// the badge that it has while it's missed or pinned.
fn room_for_name(index: Int, stretch: Stretch) -> (F64, F64) {
  held = game.verdicts.first_where(verdict => verdict.occasion.date.month == index)
    else return (stretch.start, stretch.end)

  coil = Spiral(game.sky)
  marker = stretch.start + F64(held.occasion.date.day) - 0.5
  has_badge = not held.is_kept() or game.position.pins.has(held.occasion)
  clearance =
    coil.pitch * (if has_badge { 0.64 } else { 0.27 }) / coil.day_width(marker, band_middle)
  if has_room_before(held.occasion.date) {
    (stretch.start, marker - clearance)
  } else {
    (marker + clearance, stretch.end)
  }
}
