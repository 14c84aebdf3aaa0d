const custom = Custom { month_count: 4, month_days: 10, leap_days: 7, spare_days: 15 }

fn enacted(decrees: [(Act, Int)]) -> Calendar {
  var calendar = Calendar(custom)
  for (act, month) in decrees { calendar = calendar.after(Decree { act, month }) }
  calendar
}

fn starts(calendar: Calendar) -> List<Int> { List.filled_by(5, month => calendar.start_of(month)) }

// Every date in order, as a scribe would write them out one after another.
fn written_out(calendar: Calendar) -> List<Date> {
  var dates = List<Date>()
  for index, month in calendar.months {
    for day in 1..=month.days { dates.push(Date { month: index, day }) }
    for day in 1..=month.leap_days { dates.push(Date { month: index, day, is_leap: true }) }
  }

  dates
}

test "a decree slides the later months, and only those" {
  expect starts(enacted([])) == [0, 10, 20, 30, 40]
  expect starts(enacted([(:lengthen, 1)])) == [0, 10, 21, 31, 41]
  expect starts(enacted([(:shorten, 0)])) == [0, 9, 19, 29, 39]
  expect starts(enacted([(:insert_leap, 2)])) == [0, 10, 20, 37, 47]
  expect enacted([(:insert_leap, 2), (:strike_leap, 2)]) == enacted([])
}

test "a date that the calendar lacks has no day" {
  calendar = enacted([(:shorten, 0)])
  expect calendar.day_of(Date { month: 0, day: 10 }) is none
  expect calendar.day_of(Date { month: 1, day: 0 }) is none
  expect calendar.day_of(Date { month: 1, day: 1, is_leap: true }) is none
  expect calendar.day_of(Date { month: 4, day: 1 }) is none
}

test "each refusal gives its reason" {
  calendar =
    enacted([(:lengthen, 0), (:lengthen, 0), (:shorten, 1), (:shorten, 1), (:insert_leap, 2)])
  expect calendar.refusal(Decree { act: :lengthen, month: 0 }) == :too_long
  expect calendar.refusal(Decree { act: :shorten, month: 1 }) == :too_short
  expect calendar.refusal(Decree { act: :insert_leap, month: 2 }) == :has_leap
  expect calendar.refusal(Decree { act: :strike_leap, month: 3 }) == :has_no_leap
  expect calendar.refusal(Decree { act: :lengthen, month: each(-1, 4) }) == :no_such_month
}

test "a calendar may reach the horizon, but not pass it" {
  calendar = enacted([(:insert_leap, 0), (:insert_leap, 1), (:lengthen, 2)])
  expect calendar.day_count() == 55
  expect calendar.refusal(Decree { act: :lengthen, month: 3 }) == :past_the_sky
  expect calendar.refusal(Decree { act: :shorten, month: 3 }) is none
}

test "days and dates agree with the dates written out" (decrees: List<(Act, u8)>) {
  calendar = enacted(decrees.map(((act, month)) => (act, Int(month % 4))))
  dates = written_out(calendar)
  expect calendar.day_count() == dates.size and dates.size <= 55
  expect calendar.date_of(-1) is none and calendar.date_of(dates.size) is none
  for day, date in dates {
    expect calendar.date_of(day) == date and calendar.day_of(date) == day
  }
}

test "a decree that's reversed isn't counted" {
  expect enacted([(:lengthen, 0), (:shorten, 1), (:shorten, 1), (:insert_leap, 1)]).decree_count()
    == 4
  expect enacted([(:lengthen, 0), (:shorten, 0)]).decree_count() == 0
}

test "only months that decrees could have made are a calendar" {
  calendar = enacted([(:shorten, 0), (:insert_leap, 3)])
  expect Calendar.with_months(custom, calendar.months) == calendar
  expect Calendar.with_months(custom, calendar.months[1..]) is none
  wrong =
    each(Month { days: 7 }, Month { days: 10, leap_days: 1 }, Month { days: 10, leap_days: 7 })
  expect Calendar.with_months(custom, List.filled(4, wrong)) is none
}

test "clearing repeals a month's own leap month, but not the one ahead of it" {
  calendar =
    enacted([(:insert_leap, 0), (:shorten, 1), (:shorten, 1), (:insert_leap, 1), (:lengthen, 3)])
  expect [0, 1, 2, 3].map(month => calendar.decrees_from(month)) == [5, 4, 1, 1]
  expect calendar.cleared_from(1) == enacted([(:insert_leap, 0)])
  expect calendar.cleared_from(0) == enacted([])
}

test "clearing may take a calendar to the horizon, but not past it" {
  full: List<(Act, Int)> = [(:insert_leap, 0), (:insert_leap, 1), (:lengthen, 1)]
  expect enacted(full + [(:shorten, 3)]).cleared_from(2) == enacted(full)
  overfull = enacted(full + [(:shorten, 3), (:lengthen, 0)])
  expect overfull.cleared_from(2) is none and overfull.cleared_from(1) is not none
}

test "decrees cancel out only if the months between have their usual days in all" {
  calendar = enacted([(:lengthen, 0), (:shorten, 1), (:insert_leap, 2)])
  expect [0, 1, 2, 3].map(end => calendar.decrees_cancel_out(0, end)) == [true, false, true, false]
  expect not calendar.decrees_cancel_out(1, 2) and calendar.decrees_cancel_out(3, 4)
}
