// Why the sums in reach.stet find just the days that decrees can. Runs of decrees lead to exactly
// the calendars that leave the fixed months alone, and the sums say where a month starts in those.
part of reach

// No two calendars are farther apart, which shows that a run between them fits in a List.
const longest_run = 99 * 255

spec fn is_open(calendar: Calendar, fixed: Int, goal: Calendar) -> Bool {
  goal.custom == calendar.custom and leaves_alone(calendar, fixed, goal.months)
}

proof fn a_run_leaves_alone(position: Position, run: [Decree], goal: Calendar) {
  require leads_to(position, run, goal)
  claim is_open(position.calendar, position.fixed_count(), goal)

  if run.size > 0 { a_run_leaves_alone(position.after(run[0]), run[1..], goal) }
}

proof fn a_run_is_lengthened(position: Position, first: Decree, rest: [Decree], goal: Calendar) {
  require position.obstacle(first) is none and leads_to(position.after(first), rest, goal)
  require rest.size < longest_run
  claim any run: List<Decree> { run.size == rest.size + 1 and leads_to(position, run, goal) }

  spec whole = [first] + rest
  prove whole[1..] == rest and leads_to(position, whole, goal)
}

proof fn some_run_leads_there(position: Position, goal: Calendar, distance: Int) {
  require is_open(position.calendar, position.fixed_count(), goal)
  require decrees_apart(position.calendar.months, goal.months) <= distance <= longest_run
  claim any run: List<Decree> { run.size <= distance and leads_to(position, run, goal) }

  if position.calendar == goal {
    // It takes no decrees to stay put.
    prove leads_to(position, [], goal)
  } else {
    some_decree_is_nearer(position.calendar, goal)
    prove every decree: Decree {
      if is_step(position.calendar, decree, goal) {
        any run: List<Decree> { run.size <= distance and leads_to(position, run, goal) }
      }
    } by {
      some_run_leads_there(position.after(decree), goal, distance - 1)
      prove every rest: List<Decree> {
        if rest.size < distance and leads_to(position.after(decree), rest, goal) {
          any run: List<Decree> { run.size <= distance and leads_to(position, run, goal) }
        }
      } by {
        a_run_is_lengthened(position, decree, rest, goal)
      }
    }
  }
}

proof fn spans_are_bounded(custom: Custom, months: [Month]) {
  require every month in months { custom.allows(month) }

  spec leaps = months.count(month => month.has_leap())
  claim (months.sum(span) - months.size * custom.month_days - leaps * custom.leap_days).abs()
    <= months.size * most_change
  claim months.sum(span) >= months.size * (custom.month_days - most_change)

  if months.size > 0 { spans_are_bounded(custom, months[1..]) }
}

// `count` months, of which `leaps` have leap months, and which gain `change` days between them.
spec fn spread(custom: Custom, count: Int, leaps: Int, change: Int) -> [Month] {
  require 0 <= leaps <= count and change.abs() <= count * most_change
  claim result.size == count and every month in result { custom.allows(month) }
  claim result.sum(span) == count * custom.month_days + leaps * custom.leap_days + change

  if count == 0 { return [] }
  gain = change.clamp(-most_change, most_change)
  month = Month {
    days: custom.month_days + gain,
    leap_days: if leaps > 0 { custom.leap_days } else { 0 },
  }

  spread(custom, count - 1, max(leaps - 1, 0), change - gain) + [month]
}

// The days that a month's start is from where it would be if all the free months were plain.
spec fn slide_to(calendar: Calendar, first_free: Int, month: Int, start: Int) -> Int {
  start
    - calendar.months[..first_free].sum(span)
    - (month - first_free) * calendar.custom.month_days
}

spec fn adds_up(calendar: Calendar, fixed: Int, month: Int, start: Int, leaps: Int) -> Bool {
  custom = calendar.custom
  free = month - min(fixed, month)
  0 <= leaps <= free
    and (slide_to(calendar, month - free, month, start) - leaps * custom.leap_days).abs()
      <= free * most_change
    and start + (calendar.months.size - month) * (custom.month_days - most_change)
      <= custom.horizon()
}

proof fn each_start_adds_up(calendar: Calendar, fixed: Int, month: Int, goal: Calendar) {
  require 0 <= fixed and 0 <= month < calendar.months.size and is_open(calendar, fixed, goal)

  spec first_free = min(fixed, month)
  claim adds_up(
    calendar,
    fixed,
    month,
    goal.start_of(month),
    goal.months[first_free..month].count(it => it.has_leap()),
  )

  spans_are_bounded(goal.custom, goal.months[first_free..month])
  spans_are_bounded(goal.custom, goal.months[month..])
}

proof fn some_goal_starts_there(
  calendar: Calendar,
  fixed: Int,
  month: Int,
  start: Int,
  leaps: Int,
) {
  require 0 <= fixed and 0 <= month < calendar.months.size
  require adds_up(calendar, fixed, month, start, leaps)
  claim any goal: Calendar {
    is_open(calendar, fixed, goal) and goal.start_of(month) == start
  }

  if month <= fixed {
    prove is_open(calendar, fixed, calendar) and calendar.start_of(month) == start
  } else {
    spec custom = calendar.custom
    spec later = calendar.months.size - month
    spec change = slide_to(calendar, fixed, month, start) - leaps * custom.leap_days
    spec before = calendar.months[..fixed] + spread(custom, month - fixed, leaps, change)
    spec months = before + spread(custom, later, 0, -later * most_change)
    prove months[..month] == before
    prove Calendar.with_months(custom, months) is some(goal)
      and is_open(calendar, fixed, goal)
      and goal.start_of(month) == start
  }
}

proof fn runs_lead_to_open_calendars(position: Position) {
  claim every goal: Calendar {
    is_open(position.calendar, position.fixed_count(), goal)
      == any run: List<Decree> { leads_to(position, run, goal) }
  }

  prove every goal: Calendar {
    if is_open(position.calendar, position.fixed_count(), goal) {
      any run: List<Decree> { leads_to(position, run, goal) }
    }
  } by {
    if is_open(position.calendar, position.fixed_count(), goal) {
      some_run_leads_there(position, goal, decrees_apart(position.calendar.months, goal.months))
    }
  }

  prove every goal: Calendar {
    every run: List<Decree> {
      if leads_to(position, run, goal) { is_open(position.calendar, position.fixed_count(), goal) }
    }
  } by {
    if leads_to(position, run, goal) { a_run_leaves_alone(position, run, goal) }
  }
}
