// The small pictures that stand for festivals and for what they need.
import icons { Drawing, Icon }
import ./moon { Moon }
import ./sky { Need, Season }
import ./world { Feast }

pub table feast_icon(feast: Feast) -> Drawing {
  :lanterns => icons.lamp_ceiling
  :boats    => icons.sailboat
  :stars    => icons.sparkles
  :vigil    => icons.flame
  :drums    => icons.drum
  :doves    => icons.bird
  :wool     => icons.scissors
  :fish     => icons.fish
  :jars     => icons.amphora
  :sowing   => icons.shovel
  :high_sun => icons.sunrise
  :harvest  => icons.wheat
  :hearth   => icons.flame_kindling
  :crowning => icons.crown
}

table season_icon(season: Season) -> Drawing {
  :spring => icons.sprout
  :summer => icons.sun
  :autumn => icons.leaf
  :winter => icons.snowflake
}

// A festival's picture for use inside a drawing, where it's centered on the origin.
pub view FeastEmblem(feast: Feast, size: F64) {
  <g pointer-events="none" transform="scale({(size / 24.0).round_to(3)}) translate(-12 -12)">
    <Icon name={feast_icon(feast)}/>
  </g>
}

pub view NeedEmblem(need: Need) {
  match need {
    :moon(phase) => <svg class="emblem" viewBox="-10 -10 20 20" aria-hidden="true">
      <Moon age={phase.age()} radius={8.5}/>
    </svg>
    :season(season) => <Icon class="emblem {season.name}" name={season_icon(season)}/>
    :market => <svg class="emblem" viewBox="0 0 20 20" aria-hidden="true">
      <rect y="6" width="20" height="8" rx="2" fill="var(--market)"/>
    </svg>
  }
}
