import ./helpers { decreed, tiny_world }
import ./sky { Need }
import ./verdict { is_finished }
import ./world { Festival }

// Tries every calendar of a world of four months. The last month can't move a festival, but
// shortening it makes room under the horizon.
fn all_finishes(world: World) -> List<Calendar> {
  var finished = List<Calendar>()
  for code in 0..3000 {
    var months: List<Month> = [code % 10, code / 10 % 10, code / 100 % 10].map(digit => {
      Month { days: 8 + digit % 5, leap_days: digit / 5 * 6 }
    })

    months.push(Month { days: 8 + code / 1000 })
    calendar = Calendar.with_months(world.custom(), months) else continue
    if is_finished(world, calendar) { finished.push(calendar) }
  }

  finished
}

fn fewest_by_trying_all(world: World) -> Int? {
  all_finishes(world).map(it => it.decree_count()).min()
}

test "the fewest decrees agree with trying every calendar" {
  set_time_limit(120s)
  yearly = each(Need.market, Need.moon(:full_moon), Need.moon(:new_moon), Need.season(:winter))
  once = each(Need.market, Need.moon(:last_quarter), Need.season(:summer), Need.season(:autumn))
  day = each(1, 4, 8)
  festivals: List<Festival> = [
    Festival { feast: :wool, month: 1, day, needs: [yearly] },
    Festival { feast: :fish, month: 0, day: 3, needs: [once], only_year: 1 },
  ]
  world = World { ..tiny_world, festivals }
  expect fewest_decrees(world) == fewest_by_trying_all(world)
}

test "the cheapest finish that leaves some months alone agrees with trying every calendar" {
  set_time_limit(120s)
  (finished, fixed) = (all_finishes(tiny_world), each(0..4))
  choices = month_choices(tiny_world.custom(), Month { days: 10 }, false)
  for code in 0..1000 {
    months = [code % 10, code / 10 % 10, code / 100, 0].map(digit => choices[digit])
    current = Calendar.with_months(tiny_world.custom(), months) else continue
    open = finished.filter(it => it.months[..fixed] == months[..fixed])
    expect cheapest_finish(tiny_world, current, fixed: fixed).map(it => it.decree_count())
      == open.map(it => it.decree_count()).min()
  }
}

test "a festival that no decree can reach has no answer" {
  stuck = Festival { feast: :wool, month: 0, day: 2, needs: [:market] }
  expect fewest_decrees(World { ..tiny_world, festivals: [stuck] }) is none
}

test "a date is firm only if the year has its month, and the shortest month its day" {
  (month, day, is_firm) =
    each((0, 1, true), (1, 8, true), (1, 9, false), (1, 0, false), (2, 1, false), (-1, 1, false))
  fair = Festival { feast: :wool, month, day, needs: [:market] }
  expect World { ..tiny_world, festivals: [fair] }.has_firm_dates() == is_firm
}

test "advice builds on what the keeper has already done" {
  begun = decreed(
    tiny_world,
    each([(Act.lengthen, 0), (Act.lengthen, 0)], [(Act.lengthen, 1), (Act.lengthen, 1)]),
  )
  expect advice(tiny_world, begun) == Decree { act: :lengthen, month: 2 }
}

test "advice leads from any muddle to a cheapest finish" (muddle: List<(Act, u8)>) {
  var calendar = Calendar(tiny_world.custom())
  for (act, month) in muddle { _ = calendar.enact(Decree { act, month: month % 4 }) }
  for _ in 0..20 {
    expect calendar.enact(advice(tiny_world, calendar) else break)
  }

  expect is_finished(tiny_world, calendar) and calendar.decree_count() == 3
}

expect [5, 6, 7, 8].map(decrees => seals(decrees, 5)) == [3, 2, 2, 1]

test "hints lead from any muddle and pins to the fewest decrees, and none is refused" (
  muddle: List<(Act, u8)>,
  wanted: u8,
) {
  set_time_limit(120s)
  var position = Position(tiny_world.sky(), Calendar(tiny_world.custom()))
  for (act, month) in muddle { position = position.after(Decree { act, month: month % 4 }) }
  for index, occasion in tiny_world.occasions() {
    if (wanted >> index) & 1 == 1 { _ = position.pin(occasion) }
  }

  for _ in 0..24 {
    next = hint(tiny_world, position) else break
    match next {
      :proclaim(decree) => {
        expect position.obstacle(decree) is none
        position = position.after(decree)
      }
      :unpin(occasion) => {
        expect outlook(tiny_world, position) != :finish_in(3)
        position.unpin(occasion)
      }
    }
  }

  expect is_finished(tiny_world, position.calendar) and position.calendar.decree_count() == 3
}
