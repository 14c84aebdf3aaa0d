import ./astronomer { advice, fewest_decrees }
import ./calendar { Calendar, most_change }
import ./verdict { is_finished, judge_all }

// The sixty worlds as they were first published, a line for each. Saved calendars and results only
// make sense in these, so if a test disagrees with this file, mend the code and leave the file.
const published: Str = embed "golden/worlds.txt"

fn describe_festival(festival: Festival) -> Text {
  needs = festival.needs.map(need => match need {
    :moon(phase) => Text(phase.name)
    :season(season) => Text(season.name)
    :market => "market"
  })

  year = if festival.only_year is some(only) { " in year {only}" } else { "" }
  "{festival.feast.name} on {festival.month}/{festival.day}{year}: {needs.join(" ")}"
}

fn describe(world: World) -> Text {
  "{world.name} | {world.years} x {world.months_a_year} x {world.month_days}, leap {world.leap_days}"
    + " | sun {world.year_days}, moon {world.moon_quarter_days}/4, market {world.market_days}"
    + " | {world.festivals.map(describe_festival).join(" | ")}"
}

test "every world is still the one that people have saves for" {
  set_time_limit(120s)
  number = each(1..=60)
  expect describe(world_at(number)) == published.lines()[number - 1]
}

test "the near worlds take as many decrees as a separate program found" {
  expect near_worlds.map(world => fewest_decrees(world)) == [2, 5, 4, 6, 8, 9]
}

test "every world is a puzzle, and advice finishes it in the fewest decrees" {
  set_time_limit(120s)
  number = each(1..=world_count)
  (world, fewest) = (world_at(number), fewest_at(number))
  expect fewest_decrees(world) == fewest
  var calendar = Calendar(world.custom())
  expect fewest >= 2 and judge_all(world, calendar).all(verdict => verdict.gap is not none)
  for _ in 0..fewest {
    expect not is_finished(world, calendar)
    expect calendar.enact(advice(world, calendar) else panic("the advice ran out"))
  }

  expect is_finished(world, calendar)
}

test "no decree can remove a festival's date, and no two festivals share a month or a feast" {
  set_time_limit(120s)
  world = world_at(each(1..=world_count))
  expect world.custom().horizon() == world.sky().charted_days
  for festival in world.festivals {
    expect 1 <= festival.day <= world.month_days - most_change
    expect 0 <= festival.month < world.months_a_year
      and 0 <= (festival.only_year else 0) < world.years
    expect world.festivals.count(other => other.month == festival.month) == 1

    // A card finds its years by their feast.
    expect world.festivals.count(other => other.feast == festival.feast) == 1
  }
}
