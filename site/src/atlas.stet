// The sixty worlds. The first six are made by hand, and each teaches one thing.
import ./calendar { Custom }
import ./far_worlds
import ./world { Festival, World }

pub const world_count = 60
pub type WorldNumber = Int where 1 <= it <= world_count

pub fn world_at(number: WorldNumber) -> World {
  if number <= near_worlds.size { near_worlds[number - 1] } else { far_worlds.make(number) }
}

// A world's custom, without the wait for making the world.
pub fn custom_at(number: WorldNumber) -> Custom {
  claim if world_at(number) returns world { result == world.custom() }

  if number <= near_worlds.size {
    near_worlds[number - 1].custom()
  } else {
    far_worlds.custom(number)
  }
}

// The fewest decrees that finish each world. Making all sixty and searching them is too slow for
// the list of worlds, so the answers are written here, and a test holds them to the astronomer's.
const fewest_counts: List<Int> = [
  2, 5, 4, 6, 8, 9, 7, 9, 6, 9, 12, 12, 15, 7, 7, 8, 7, 6, 15, 13,
  14, 10, 12, 8, 11, 7, 8, 11, 9, 10, 13, 13, 6, 16, 12, 5, 11, 7, 9, 6,
  12, 7, 13, 6, 6, 9, 11, 7, 5, 14, 6, 15, 9, 14, 4, 6, 5, 12, 10, 10,
]

pub fn fewest_at(number: WorldNumber) -> Int { fewest_counts[number - 1] }

pub const near_worlds: List<World> = [
  World {
    name: "First Light",
    story: "The lanterns must be lit under a full moon. Mend the first year, and watch the second.",
    years: 2,
    months_a_year: 4,
    month_days: 10,
    leap_days: 7,
    year_days: 44,
    moon_quarter_days: 39,
    market_days: 6,
    festivals: [Festival { feast: :lanterns, month: 1, day: 4, needs: [:moon(:full_moon)] }],
  },
  World {
    name: "Two Rivers",
    story: "The boatmen watch the moon, the shepherds watch the market, and neither will give way.",
    years: 3,
    months_a_year: 4,
    month_days: 10,
    leap_days: 9,
    year_days: 48,
    moon_quarter_days: 41,
    market_days: 5,
    festivals: [
      Festival { feast: :boats, month: 1, day: 8, needs: [:moon(:full_moon)] },
      Festival { feast: :wool, month: 3, day: 2, needs: [:market] },
    ],
  },
  World {
    name: "The Slow Sun",
    story: "Each harvest is called earlier than the last. A whole leap month costs just one decree.",
    years: 3,
    months_a_year: 4,
    month_days: 11,
    leap_days: 6,
    year_days: 48,
    moon_quarter_days: 49,
    market_days: 5,
    festivals: [
      Festival { feast: :stars, month: 1, day: 2, needs: [:moon(:new_moon)] },
      Festival { feast: :harvest, month: 2, day: 2, needs: [:season(:autumn)] },
      Festival { feast: :hearth, month: 3, day: 6, needs: [:season(:winter)] },
    ],
  },
  World {
    name: "The Salt Marsh",
    story: "The nearest cure isn’t always the cheapest. Look a year ahead before you decree.",
    years: 3,
    months_a_year: 5,
    month_days: 11,
    leap_days: 10,
    year_days: 60,
    moon_quarter_days: 45,
    market_days: 6,
    festivals: [
      Festival { feast: :sowing, month: 0, day: 8, needs: [:season(:spring)] },
      Festival { feast: :fish, month: 2, day: 2, needs: [:market] },
      Festival { feast: :vigil, month: 4, day: 2, needs: [:moon(:new_moon), :season(:winter)] },
    ],
  },
  World {
    name: "The Young Queen",
    story: "She comes of age in the fourth year, and will be crowned on a perfect day or not at all.",
    years: 4,
    months_a_year: 4,
    month_days: 12,
    leap_days: 7,
    year_days: 53,
    moon_quarter_days: 54,
    market_days: 5,
    festivals: [
      Festival { feast: :jars, month: 1, day: 4, needs: [:season(:summer), :market] },
      Festival {
        feast: :crowning,
        month: 2,
        day: 3,
        needs: [:moon(:full_moon), :season(:autumn), :market],
        only_year: 3,
      },
      Festival { feast: :drums, month: 3, day: 8, needs: [:moon(:first_quarter)] },
    ],
  },
  World {
    name: "The High Pastures",
    story: "The last keeper mended each feast as it came, and spent fifteen decrees. Do better.",
    years: 4,
    months_a_year: 5,
    month_days: 12,
    leap_days: 8,
    year_days: 63,
    moon_quarter_days: 45,
    market_days: 5,
    festivals: [
      Festival { feast: :sowing, month: 0, day: 10, needs: [:season(:spring)] },
      Festival { feast: :doves, month: 1, day: 9, needs: [:moon(:last_quarter)] },
      Festival { feast: :wool, month: 3, day: 2, needs: [:season(:autumn), :market] },
      Festival { feast: :hearth, month: 4, day: 4, needs: [:season(:winter)] },
    ],
  },
]
