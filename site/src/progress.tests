// What a save holds, now and from older versions of the page.
import json
import test_tabs { css, open_tab }
import ./atlas { fewest_at, world_at, world_count }
import ./helpers {
  advised_finish, decrees, finish_in_three, open_save, saved_progress, seals_of, travel,
}

test "what's saved is the calendar, and just the result that it earned" with test_tabs {
  tab = open_tab("/")
  finish_in_three(tab)
  months = `[{"days":11},{"days":9},{"days":10},{"days":10},{"days":10},{"days":10,"leap_days":7},{"days":10},{"days":10}]`
  expected = `{"records":[[1,{"best":3,"months":` + months + `,"best_months":` + months + "}]]}"
  expect saved_progress(tab) == json.decode<Progress>(expected)
  expect seals_of(tab, [1]) == [2]
}

// What a save may hold in place of a calendar.
type Months = missing | misfit | unfinished | best_finish | worse_finish

// A world's best finish, with a needless decree in its last month for a worse one.
fn months_of(kind: Months, world: World) -> List<Month> {
  var months = advised_finish(world).months
  match kind {
    :missing => months.clear()
    :misfit => months.push(Month { days: world.month_days })
    :unfinished => months.reverse()
    :best_finish => {}
    :worse_finish => months[months.size - 1].days -= 1
  }

  months
}

test "an older save of all sixty worlds opens with the same calendars and seals" with test_tabs {
  set_time_limit(240s)
  numbers = List.filled_by(world_count, index => index + 1)

  // By turns, a world is at its best finish, or has been played on from one with two seals or one.
  entries = numbers.map(number => {
    (kind, spare) =
      [(Months.best_finish, 0), (Months.unfinished, 2), (Months.unfinished, 3)][number % 3]
    months = months_of(kind, world_at(number))
    json.fill(`[?,{"months":?,"best":?}]`, number, months, fewest_at(number) + spare)
  })

  tab = open_save(`{"last_world":60,"records":[` + entries.join(",") + "]}")
  tab.set_frame_rate(2)
  expect tab.has_text(css(".news"), "Pick a month") and tab.is_disabled("Best calendar")
  tab.click("Start over")
  tab.reload()
  expect seals_of(tab, numbers) == numbers.map(number => 3 - number % 3)
  for number in [1, 6, 20, 33] {
    travel(tab, number)
    expect decrees(tab) == "{fewest_at(number)} decrees"
    tab.click("Start over")
    expect tab.is_enabled("Best calendar") == (number % 3 == 0)
  }
}
