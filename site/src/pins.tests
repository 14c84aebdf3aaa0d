import ./atlas { world_at }
import ./calendar { Act }
import ./helpers { decreed }

// The first world's lanterns, which are in months 1 and 5.
const first = world_at(1).occasions()[0]
const second = world_at(1).occasions()[1]

fn position_after(decrees: [(Act, Int)]) -> Position {
  Position(world_at(1).sky(), decreed(world_at(1), decrees))
}

test "only a kept festival can be pinned, and only once" {
  var position = position_after([])
  expect not position.pin(first) and position.fixed_count() == 0
  expect position.pin(second) and position.pin(second)
  expect position.pins == [second] and position.fixed_count() == 5
  position.unpin(second)
  expect position == position_after([])
}

test "a refusal names the earliest pin that would move, whichever was pinned first" {
  var position = position_after([(:lengthen, 0), (:lengthen, 1), (:lengthen, 1), (:insert_leap, 1)])
  for occasion in each([first, second], [second, first]) { expect position.pin(occasion) }
  act = each(Act.lengthen, Act.shorten, Act.insert_leap, Act.strike_leap)
  expect position.obstacle(Decree { act, month: 0 }) == :pin(first)
  expect position.obstacle(Decree { act, month: each(1, 4) }) == :pin(second)
}

test "a pinned festival's own month is free, within the usual limits" {
  var position = position_after([(:shorten, 5)])
  expect position.pin(second)
  shorten = Decree { act: :shorten, month: 5 }
  expect position.obstacle(shorten) is none
  expect position.after(shorten).obstacle(shorten) == :limit(:too_short)
}

test "no run of decrees moves a pinned festival" (decrees: List<(Act, u8)>) {
  var position = position_after([])
  expect position.pin(second)
  for (act, month) in decrees { position = position.after(Decree { act, month: month % 8 }) }
  expect position.pins == [second] and position.calendar.day_of(second.date) == 53
}

test "clearing is refused for the earliest pin after a repealed decree, and keeps every pin" {
  settled: List<(Act, Int)> = [(:lengthen, 0), (:shorten, 1)]
  var position = position_after(settled + [(:insert_leap, 5)])
  for occasion in each([first, second], [second, first]) { expect position.pin(occasion) }
  expect position.obstacle_to_clearing(0) == :pin(first)
  expect position.obstacle_to_clearing(1) == :pin(second)
  expect position.cleared_from(each(0, 1)) == position

  // Months 2 to 4 are fixed too, but have nothing to repeal.
  cleared = position.cleared_from(each(2, 5))
  expect cleared.calendar == position_after(settled).calendar and cleared.pins == position.pins
}

test "decrees in fixed months aren't cleared even if they cancel out" {
  var position = position_after([(:lengthen, 2), (:shorten, 3)])
  expect position.pin(second)
  expect position.obstacle_to_clearing(2) == :pin(second)
}
