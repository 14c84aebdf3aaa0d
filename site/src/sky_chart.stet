// The part of the spiral that never moves. It's drawn from the sky alone.
import ./moon { Moon }
import ./sky { Season, Sky }
import ./spiral { Spiral, noon, polar, rim_radius }

// The days of the sky lie between these lanes, outside the months.
pub const sky_inner = 0.53
pub const sky_outer = 0.93
const moon_lane = 0.70
const awning_lane = 0.85

pub view SkyChart(sky: Sky) {
  <g class="sky-chart" aria-hidden="true">
    for season in Season.all { <Quarter season={season}/> }
    for day in 0..sky.charted_days { <Day sky={sky} day={day}/> }
  </g>
}

view Quarter(season: Season) {
  radius = rim_radius + 14.0
  turns = F64(Int(season)) / 4.0
  (from, to) = (polar(turns + 0.002, radius), polar(turns + 0.248, radius))
  arc = "M{from.text()}A{radius} {radius} 0 0 1 {to.text()}"
  label = polar(turns + 0.125, radius + 28.0)
  tilt = if season is :spring | :autumn { 45 } else { -45 }

  <g class="quarter {season.name}">
    <path class="wash" d="{arc}L0 0Z"/>
    <path class="rim" d={arc}/>
    <text transform="translate({label.text()}) rotate({tilt})">{season.name}</text>
  </g>
}

view Day(sky: Sky, day: Int) {
  coil = Spiral(sky)
  (dawn, dusk) = (F64(day), F64(day + 1))
  is_phase = sky.phase_on(day) is not none

  <g class="day {sky.season_on(day).name}" data-day={day}>
    <path class="night" d={coil.band(dawn, dusk, sky_inner, sky_outer)}/>
    if sky.is_market(day) {
      <path class="awning" d={coil.band(dawn + 0.06, dusk - 0.06, awning_lane, sky_outer)}/>
    }
    <g
      class={if is_phase { "phase" } else { "between" }}
      transform="translate({coil.point(noon(day), moon_lane).text()})"
    >
      <Moon age={sky.moon_age(day)} radius={coil.pitch * (if is_phase { 0.115 } else { 0.06 })}/>
    </g>
  </g>
}
