// The whole spiral, in layers.
import ./game
import ./month_band { MonthBand }
import ./sky_chart { SkyChart }
import ./stretch { stretches }

pub view Wheel() {
  <svg class="wheel" viewBox="-500 -500 1000 1000" role="group" aria-label="The years, as a spiral">
    <SkyChart sky={game.sky}/>
    <MonthBand stretches={stretches(game.calendar)}/>
  </svg>
}
