// The whole spiral, in layers. Each world needs a Wheel of its own.
import ./game
import ./hub { Hub }
import ./markers { Markers }
import ./month_band { MonthBand }
import ./sky_chart { SkyChart }
import ./stretch { partway, stretches }

const slide_ms = 450.0

pub view Wheel() {
  // Where the months are drawn, which trails the calendar while they slide.
  var shown = stretches(game.calendar)

  task slide {
    restart on game.calendar

    (from, to) = (@shown, stretches(game.calendar))
    if from.size == to.size
        and from != to
        and not Window.matches_media("(prefers-reduced-motion: reduce)") {
      began = await Window.next_frame()
      loop {
        progress = (await Window.next_frame() - began) / slide_ms
        if progress >= 1.0 { break }
        @shown = partway(from, to, progress)
      }
    }

    @shown = to
  }

  <svg class="wheel" viewBox="-500 -500 1000 1000" role="group" aria-label="The years, as a spiral">
    <SkyChart sky={game.sky}/>
    <Hub/>
    <MonthBand stretches={@shown}/>
    <Markers stretches={@shown}/>
  </svg>
}
