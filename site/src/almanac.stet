import ./emblems { NeedEmblem }
import ./game
import ./words

// The lengths that refuse to agree, which double as a key to the spiral.
pub view Almanac() {
  world = game.world

  <ul class="almanac" aria-label="Almanac">
    <li>
      <NeedEmblem need={:season(:summer)}/>
      "The sun takes {world.year_days} days, and a plain year {world.months_a_year * world.month_days}."
    </li>
    <li>
      <NeedEmblem need={:moon(:full_moon)}/>
      "The moon takes {words.quarters(world.moon_quarter_days)} days, and a plain month {world.month_days}."
    </li>
    <li><NeedEmblem need={:market}/>"The market opens every {world.market_days} days."</li>
  </ul>
}
