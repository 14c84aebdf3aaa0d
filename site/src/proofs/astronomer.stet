// Why the astronomer's search finds the cheapest finish. After each month, two things are true of
// the routes: each is a real beginning, and no finished calendar begins better than they do.
part of astronomer

spec fn cost(custom: Custom, months: [Month]) -> Int {
  months.sum(month => decrees_between(Month { days: custom.month_days }, month))
}

// A fixed month has to stay as it is.
spec fn is_choice(custom: Custom, current: Month, is_fixed: Bool, month: Month) -> Bool {
  if is_fixed { month == current } else { custom.allows(month) }
}

// There's a route to `end` that's at least as good as these counts.
spec fn reaches(routes: Map<Int, Route>, end: Int, decrees: Int, detour: Int) -> Bool {
  Int.min_value() <= end <= Int.max_value()
    and routes.get(end) is some(best)
    and (best.decrees < decrees or (best.decrees == decrees and best.detour <= detour))
}

// Adding this month to the route would pass the horizon, or do no better than one of `extended`.
spec fn covers(
  extended: Map<Int, Route>,
  custom: Custom,
  current: Month,
  start: Int,
  route: Route,
  month: Month,
) -> Bool {
  start + span(month) > custom.horizon()
    or reaches(
      extended,
      start + span(month),
      route.decrees + decrees_between(Month { days: custom.month_days }, month),
      route.detour + decrees_between(current, month),
    )
}

// `longer` is one of the routes, with one more month.
spec fn is_extension(
  routes: Map<Int, Route>,
  custom: Custom,
  current: Month,
  is_fixed: Bool,
  end: Int,
  longer: Route,
) -> Bool {
  longer.months.last() is some(month)
    and is_choice(custom, current, is_fixed, month)
    and end <= custom.horizon()
    and any start, route in routes {
      end == start + span(month)
        and longer.months == route.months + [month]
        and longer.decrees
          == route.decrees + decrees_between(Month { days: custom.month_days }, month)
        and longer.detour == route.detour + decrees_between(current, month)
    }
}

// If the month at `index` starts on this day, all its festivals are kept.
spec fn is_good_start(sky: Sky, occasions: [Occasion], index: Int, start: Int) -> Bool {
  every it in occasions {
    day = start + it.date.day - 1
    if it.date.month == index { 0 <= day < sky.charted_days and sky.suits(it.needs, day) }
  }
}

spec fn has_good_starts(sky: Sky, occasions: [Occasion], months: [Month]) -> Bool {
  every index in 0..months.size {
    is_good_start(sky, occasions, index, months[..index].sum(span))
  }
}

// The route's months are allowed, keep their festivals, and add up to what it says.
spec fn is_sound(
  end: Int,
  route: Route,
  sky: Sky,
  occasions: [Occasion],
  current: Calendar,
  fixed: Int,
) -> Bool {
  end == route.months.sum(span)
    and end <= current.custom.horizon()
    and (every month in route.months { current.custom.allows(month) })
    and leaves_alone(current, fixed, route.months)
    and has_good_starts(sky, occasions, route.months)
    and route.decrees == cost(current.custom, route.months)
    and route.detour == decrees_apart(current.months, route.months)
}

spec fn are_sound(
  routes: Map<Int, Route>,
  sky: Sky,
  occasions: [Occasion],
  current: Calendar,
  fixed: Int,
  count: Int,
) -> Bool {
  every end, route in routes {
    route.months.size == count and is_sound(end, route, sky, occasions, current, fixed)
  }
}

// One of the routes does as well as the first `count` months of the rival.
spec fn matches(routes: Map<Int, Route>, current: Calendar, rival: Calendar, count: Int) -> Bool {
  0 <= count <= rival.months.size
    and reaches(
      routes,
      rival.months[..count].sum(span),
      cost(current.custom, rival.months[..count]),
      decrees_apart(current.months, rival.months[..count]),
    )
}

// The calendar is one that the search has to do as well as.
spec fn is_rival(
  sky: Sky,
  occasions: [Occasion],
  current: Calendar,
  fixed: Int,
  rival: Calendar,
) -> Bool {
  rival.custom == current.custom
    and leaves_alone(current, fixed, rival.months)
    and has_good_starts(sky, occasions, rival.months)
}

spec fn are_unbeaten(
  routes: Map<Int, Route>,
  sky: Sky,
  occasions: [Occasion],
  current: Calendar,
  fixed: Int,
  count: Int,
) -> Bool {
  every rival: Calendar {
    if is_rival(sky, occasions, current, fixed, rival) { matches(routes, current, rival, count) }
  }
}

proof fn a_good_start_is_added(sky: Sky, occasions: [Occasion], months: [Month], month: Month) {
  require has_good_starts(sky, occasions, months)
  require is_good_start(sky, occasions, months.size, months.sum(span))
  claim has_good_starts(sky, occasions, months + [month])
}

proof fn an_extension_is_sound(
  routes: Map<Int, Route>,
  sky: Sky,
  occasions: [Occasion],
  current: Calendar,
  fixed: Int,
  index: Int,
  end: Int,
  longer: Route,
) {
  require 0 <= index < current.months.size
  require are_sound(routes, sky, occasions, current, fixed, index)
  require every start, _ in routes { is_good_start(sky, occasions, index, start) }
  require is_extension(routes, current.custom, current.months[index], index < fixed, end, longer)
  claim longer.months.size == index + 1 and is_sound(end, longer, sky, occasions, current, fixed)

  a_good_start_is_added(sky, occasions, longer.months[..index], longer.months[index])
}

// The rival's next month could just as well follow the route that has matched it so far.
proof fn a_rival_is_matched_again(
  routes: Map<Int, Route>,
  extended: Map<Int, Route>,
  current: Calendar,
  fixed: Int,
  rival: Calendar,
  index: Int,
) {
  require rival.custom == current.custom and 0 <= index < current.months.size
  require leaves_alone(current, fixed, rival.months) and matches(routes, current, rival, index)
  require every start, route in routes {
    every month: Month {
      if is_choice(current.custom, current.months[index], index < fixed, month) {
        covers(extended, current.custom, current.months[index], start, route, month)
      }
    }
  }

  claim matches(extended, current, rival, index + 1)

  spec start = rival.months[..index].sum(span)
  spec month = rival.months[index]

  // The rival fits the sky, so its next month wasn't skipped.
  prove start + span(month) <= current.custom.horizon()
}

// The search finds a festival's day by adding to its month's start, and the judge by its date.
proof fn good_starts_finish(sky: Sky, occasions: [Occasion], calendar: Calendar) {
  require every it in occasions {
    0 <= it.date.month < calendar.months.size
      and not it.date.is_leap
      and 1 <= it.date.day <= calendar.custom.month_days - most_change
  }

  claim has_good_starts(sky, occasions, calendar.months)
    == every it in occasions { keeps(sky, calendar, it) }

  prove if has_good_starts(sky, occasions, calendar.months) {
    every it in occasions {
      is_good_start(sky, occasions, it.date.month, calendar.months[..it.date.month].sum(span))
    }
  }
}

spec fn leads_toward(act: Act, from: Month, to: Month) -> Bool {
  match act {
    :lengthen => to.days > from.days
    :shorten => to.days < from.days
    :insert_leap => from.leap_days == 0 and to.leap_days > 0
    :strike_leap => from.leap_days > 0 and to.leap_days == 0
  }
}

// In the first `count` months, every decree that leads toward the goal would be refused.
spec fn is_blocked(calendar: Calendar, goal: Calendar, count: Int) -> Bool {
  count <= min(calendar.months.size, goal.months.size) and every month in 0..count {
    every act: Act {
      if leads_toward(act, calendar.months[month], goal.months[month]) {
        calendar.refusal(Decree { act, month }) is not none
      }
    }
  }
}

proof fn none_apart_from_itself(months: [Month], count: Int) {
  require 0 <= count <= months.size
  claim decrees_apart(months, months[..count]) == 0

  if count > 0 { none_apart_from_itself(months, count - 1) }
}

proof fn a_step_is_nearer(calendar: Calendar, decree: Decree, goal: Calendar, count: Int) {
  require goal.custom == calendar.custom and 0 <= count <= goal.months.size
  require calendar.refusal(decree) is none
  require leads_toward(decree.act, calendar.months[decree.month], goal.months[decree.month])
  claim decrees_apart(calendar.after(decree).months, goal.months[..count])
    == decrees_apart(calendar.months, goal.months[..count])
      - (if decree.month < count { 1 } else { 0 })

  if count > 0 { a_step_is_nearer(calendar, decree, goal, count - 1) }
}

// Days can always be taken away. Once there are only days to add, the goal shows that there's room.
proof fn only_the_goal_is_blocked(calendar: Calendar, goal: Calendar) {
  require goal.custom == calendar.custom and is_blocked(calendar, goal, calendar.months.size)
  claim calendar == goal

  spec from = calendar.months
  spec to = goal.months
  prove every at in 0..from.size {
    not leads_toward(:shorten, from[at], to[at])
      and not leads_toward(:strike_leap, from[at], to[at])
  }
}

// The decree is allowed, is in a month that differs from the goal's, and leads nearer to it.
pub spec fn is_step(calendar: Calendar, decree: Decree, goal: Calendar) -> Bool {
  calendar.refusal(decree) is none
    and goal.months.get(decree.month) != calendar.months.get(decree.month)
    and decrees_apart(calendar.after(decree).months, goal.months)
      < decrees_apart(calendar.months, goal.months)
}

pub proof fn some_decree_is_nearer(calendar: Calendar, goal: Calendar) {
  require goal.custom == calendar.custom and calendar != goal
  claim any decree: Decree { is_step(calendar, decree, goal) }

  if is_blocked(calendar, goal, calendar.months.size) { only_the_goal_is_blocked(calendar, goal) }

  // So some decree toward the goal is allowed, and any such decree is a step.
  prove every decree: Decree {
    if calendar.refusal(decree) is none
        and leads_toward(decree.act, calendar.months[decree.month], goal.months[decree.month]) {
      is_step(calendar, decree, goal)
    }
  } by {
    a_step_is_nearer(calendar, decree, goal, goal.months.size)
  }
}
