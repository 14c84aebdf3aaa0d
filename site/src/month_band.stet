// The band of clay months, which slides along under the sky.
import ./calendar { Date }
import ./game
import ./spiral { Spiral }
import ./stretch { Stretch }
import ./words { month_title, signed }

const band_inner = 0.05
const band_outer = 0.51
pub const band_middle = 0.28

// This much of a day is left bare at each end of a month, to show the joint.
const joint = 0.07

pub view MonthBand(stretches: List<Stretch>) {
  <g style.font-size="{(Spiral(game.sky).pitch * 0.24).round_to(1)}px">
    for index, stretch in stretches key index { <MonthTile index={index} stretch={stretch}/> }
  </g>
}

view MonthTile(index: Int, stretch: Stretch) {
  month = game.calendar.months.get(index) else return
  coil = Spiral(game.sky)
  title = month_title(game.world, index)
  change = month.days - game.world.month_days

  <g
    class="month"
    class.odd-year={index / game.world.months_a_year % 2 == 1}
    role="button"
    aria-label={title}
    aria-pressed={index == game.month}
    tabindex="-1"
    on.click={game.choose_month(index)}
    on.keydown.enter={game.choose_month(index)}
  >
    <path
      class="tile"
      d={coil.band(stretch.start + joint, stretch.end - joint, band_inner, band_outer)}
    />
    <path
      id="month-{index}"
      fill="none"
      d={coil.label_line(label_day(index, stretch), band_middle)}
    />
    <text>
      <textPath href="#month-{index}" startOffset="50%">
        {title}
        if change != 0 { <tspan class="change">" {signed(change)}"</tspan> }
      </textPath>
    </text>
    if stretch.leap_end - stretch.end > 2.0 * joint { <LeapTile index={index} stretch={stretch}/> }
  </g>
}

view LeapTile(index: Int, stretch: Stretch) {
  coil = Spiral(game.sky)
  middle = (stretch.end + stretch.leap_end) / 2.0

  <path
    class="leap"
    d={coil.band(stretch.end + joint, stretch.leap_end - joint, band_inner, band_outer)}
  />
  <path id="leap-{index}" fill="none" d={coil.label_line(middle, band_middle)}/>
  <text><textPath href="#leap-{index}" startOffset="50%">"Leap"</textPath></text>
}

pub fn has_room_before(date: Date) -> Bool { date.day * 2 > game.world.month_days }

// A month's name goes on whichever side of its festival has more room.
fn label_day(index: Int, stretch: Stretch) -> F64 {
  occasions = game.world.occasions()
  held = occasions.first_where(it => it.date.month == index)
    else return (stretch.start + stretch.end) / 2.0
  festival_ends = stretch.start + F64(held.date.day)
  if has_room_before(held.date) {
    (stretch.start + festival_ends - 2.5) / 2.0
  } else {
    (festival_ends + stretch.end + 1.5) / 2.0
  }
}
