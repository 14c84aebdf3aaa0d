// The middle of the spiral shows the sky over the festival that the keeper is looking at.
import ./game
import ./moon { Moon }
import ./spiral { hub_radius }
import ./words

pub view Hub() {
  verdict = game.verdicts.get(game.watched) else return
  season = game.sky.season_on(verdict.day)

  <g class="hub {season.name}" class.kept={verdict.is_kept()}>
    <circle r={hub_radius - 12.0}/>
    <g class="big-moon" transform="translate(0 -58)">
      <Moon age={game.sky.moon_age(verdict.day)} radius={40.0}/>
    </g>
    <text class="title" y="7">{words.occasion_title(verdict.occasion)}</text>
    <text class="weather" y="35">
      "day {verdict.day + 1}, {season.name}"
      if game.sky.is_market(verdict.day) { ", market" }
    </text>
    <text class="verdict" y="70">{words.how_far_off(verdict.gap)}</text>
  </g>
}
