// Makes a world from its number, the same for every keeper. Saved calendars depend on that, so a
// change to what's drawn here, or to its order, replaces the worlds that people have played.
import random { Rng }
import ./astronomer { fewest_decrees }
import ./calendar { Custom, most_change }
import ./sky { Need }
import ./world { Feast, Festival, World }

const moods: List<Text> = ["Amber", "Silent", "Reedy", "Copper", "Drowned", "Windy", "Lapis"]

const lands: List<Text> = [
  "Delta", "Steppe", "Isles", "Terraces", "Oasis", "Coast", "Hills", "Valley",
]

const tries_a_festival = 24
const most_decrees_a_festival = 5

type Kind = lunar | fair | seasonal | royal

pub fn make(number: Int) -> World {
  claim result.custom() == custom(number)

  var rng = random.new(number)
  var world = empty_world(number, edit rng)
  for kind in Kind.all { add_festival(edit world, kind, edit rng) }
  world.festivals.sort_by(festival => festival.month)
  world
}

// It's the festivals that take time to make, and the custom doesn't depend on them.
pub fn custom(number: Int) -> Custom {
  var rng = random.new(number)
  empty_world(number, edit rng).custom()
}

fn empty_world(number: Int, edit rng: Rng) -> World {
  months_a_year = 4 + rng.below(2)
  month_days = 10 + rng.below(3)
  World {
    name: "The {moods[number % moods.size]} {lands[number % lands.size]}",
    story: "No keeper has been here before you. The clay is still wet.",
    years: 3 + rng.below(2),
    months_a_year,
    month_days,
    leap_days: 6 + rng.below(5),
    year_days: months_a_year * month_days + 3 + rng.below(5),
    // The moon never takes a whole number of days.
    moon_quarter_days: 4 * (month_days - 1 + rng.below(3)) + 1 + rng.below(3),
    market_days: 4 + rng.below(4),
    festivals: [],
  }
}

// Adds the first festival that makes the world somewhat harder, and still lets it be finished.
fn add_festival(edit world: World, kind: Kind, edit rng: Rng) {
  before = fewest_decrees(world) else panic("the world so far can't be finished")
  for _ in 0..tries_a_festival {
    festival = propose(world, kind, edit rng)
    if world.festivals.any(other => other.month == festival.month) { continue }
    world.festivals.push(festival)
    if fewest_decrees(world) is some(after) and 0 < after - before <= most_decrees_a_festival {
      return
    }

    _ = world.festivals.pop()
  }
}

fn propose(world: World, kind: Kind, edit rng: Rng) -> Festival {
  month = rng.below(world.months_a_year)

  // The date has to exist even when its month is as short as it can be.
  day = 1 + rng.below(world.month_days - most_change)
  season = world.sky().season_on(month * world.month_days + day - 1)
  moon_feasts: List<(Feast, Need)> = [
    (:lanterns, :moon(:full_moon)),
    (:boats, :moon(:full_moon)),
    (:stars, :moon(:new_moon)),
    (:vigil, :moon(:new_moon)),
    (:drums, :moon(:first_quarter)),
    (:doves, :moon(:last_quarter)),
  ]
  fairs: List<Feast> = [:wool, :fish, :jars]
  season_feasts: List<Feast> = [:sowing, :high_sun, :harvest, :hearth]

  (moon_feast, moon) = moon_feasts[rng.below(moon_feasts.size)]
  match kind {
    :lunar => Festival { feast: moon_feast, month, day, needs: [moon] }
    :fair => Festival { feast: fairs[rng.below(fairs.size)], month, day, needs: [:market] }
    :seasonal => Festival {
      feast: season_feasts[Int(season)],
      month,
      day,
      needs: [:season(season)],
    }
    :royal => Festival {
      feast: :crowning,
      month,
      day,
      needs: [moon, :market],
      only_year: 1 + rng.below(world.years - 1),
    }
  }
}
