// The festivals on the spiral. Each rides on its month, and frames the day of the sky that it's on.
import icons { Icon }
import ./emblems { FeastEmblem }
import ./game
import ./month_band { band_middle, has_room_before }
import ./sky_chart { sky_inner, sky_outer }
import ./spiral { Spiral, noon }
import ./stretch { Stretch }
import ./verdict { Verdict }
import ./words

const trail_lane = 0.99

pub view Markers(stretches: List<Stretch>) {
  for index, verdict in game.verdicts key index {
    date = verdict.occasion.date
    stretch = stretches.get(date.month) else continue
    dawn = stretch.start + F64(date.day - 1)
    if index == game.watched { <Goals verdict={verdict} dawn={dawn}/> }
    <Marker index={index} verdict={verdict} dawn={dawn}/>
  }
}

// Lights every day that would suit a festival, brightly if it's within reach, and draws a trail to
// the nearest.
view Goals(verdict: Verdict, dawn: F64) {
  coil = Spiral(game.sky)

  for day in 0..game.sky.charted_days if game.sky.suits(verdict.occasion.needs, day) {
    <path
      class="goal"
      class.beyond={not game.reach.has(day)}
      data-day={day}
      d={coil.band(F64(day), F64(day + 1), sky_inner, sky_outer)}
    />
  }
  if verdict.gap is some(gap) and gap != 0 {
    <path class="trail" d={coil.line(dawn + 0.5, noon(verdict.day + gap), trail_lane)}/>
  }
}

view Marker(index: Int, verdict: Verdict, dawn: F64) {
  coil = Spiral(game.sky)
  center = coil.point(dawn + 0.5, band_middle)
  is_pinned = game.position.pins.has(verdict.occasion)
  side = if has_room_before(verdict.occasion.date) { -1.0 } else { 1.0 }

  <g
    class="marker"
    class.kept={verdict.is_kept()}
    role="button"
    aria-label="{words.occasion_title(verdict.occasion)}{words.pin_note(is_pinned)}"
    aria-pressed={index == game.watched}
    tabindex="-1"
    on.click={game.watch(index)}
    on.keydown.enter={game.watch(index)}
  >
    <path class="frame" d={coil.band(dawn, dawn + 1.0, sky_inner, sky_outer)}/>
    <g transform="translate({center.text()}) scale({(coil.pitch / 64.0).round_to(2)})">
      if not verdict.is_kept() {
        <g transform="translate({center.clockwise(side * 27.0).text()})">
          <circle class="gap" r="13.5"/>
          <text>{words.gap_mark(verdict.gap)}</text>
        </g>
      }
      if is_pinned {
        <g class="pinhead" transform="translate({center.clockwise(side * 27.0).text()})">
          <circle r="13.5"/>
          <g transform="scale(0.8) translate(-12 -12)"><Icon name={icons.pin}/></g>
        </g>
      }
      <circle class="token" r="16"/>
      <FeastEmblem feast={verdict.occasion.feast} size={20.0}/>
    </g>
  </g>
}
