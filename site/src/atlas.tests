import ./astronomer { advice, fewest_decrees }
import ./calendar { Calendar, most_change }
import ./verdict { is_finished, judge_all }

test "the near worlds take as many decrees as a separate program found" {
  expect near_worlds.map(world => fewest_decrees(world)) == [2, 5, 4, 6, 8, 9]
}

test "every world is a puzzle, and advice finishes it in the fewest decrees" {
  set_time_limit(120s)
  number = each(1..=world_count)
  (world, fewest) = (world_at(number), fewest_at(number))
  expect fewest_decrees(world) == fewest
  var calendar = Calendar(world.custom())
  expect fewest >= 2 and judge_all(world, calendar).all(verdict => verdict.gap is not none)
  for _ in 0..fewest {
    expect not is_finished(world, calendar)
    expect calendar.enact(advice(world, calendar) else panic("the advice ran out"))
  }

  expect is_finished(world, calendar)
}

test "no decree can remove a festival's date, and no month has two festivals" {
  set_time_limit(120s)
  world = world_at(each(1..=world_count))
  expect world.custom().horizon() == world.sky().charted_days
  for festival in world.festivals {
    expect 1 <= festival.day <= world.month_days - most_change
    expect world.festivals.count(other => other.month == festival.month) == 1
  }
}
