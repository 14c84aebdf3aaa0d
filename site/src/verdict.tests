import ./calendar { Act }
import ./helpers { decreed, tiny_world }

fn days_and_gaps(decrees: [(Act, Int)]) -> List<(Int, Int?)> {
  judge_all(tiny_world, decreed(tiny_world, decrees)).map(verdict => (verdict.day, verdict.gap))
}

test "each year's festival is judged on its own day" {
  expect days_and_gaps([]) == [(5, 0), (25, 2), (33, 3)]
}

test "a decree doesn't move the festival in its own month" {
  expect days_and_gaps([(:lengthen, 2)]) == [(5, 0), (25, 2), (34, 2)]
}

test "a market in the wrong season doesn't keep an autumn fair" {
  expect days_and_gaps([(:shorten, 2)]) == [(5, 0), (25, 2), (32, 4)]
}

test "a calendar is finished only when every festival is kept" {
  decrees: List<(Act, Int)> = [(:lengthen, 0), (:lengthen, 1), (:lengthen, 2)]
  expect not is_finished(tiny_world, decreed(tiny_world, decrees[..2]))
  expect is_finished(tiny_world, decreed(tiny_world, decrees))
}

test "each need has a gap of its own, which may point the other way" {
  fair = judge_all(tiny_world, decreed(tiny_world, []))[2]
  expect fair.need_gaps == [-1, 3]
}

test "each festival is listed once for each of its years, in order" {
  listed =
    World { ..tiny_world, years: 4 }.occasions().map(it => (it.feast, it.year, it.date.month))
  expect listed
    == [(:lanterns, 0, 0), (:lanterns, 1, 2), (:lanterns, 2, 4), (:lanterns, 3, 6), (:wool, 1, 3)]
}
