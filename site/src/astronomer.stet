// The astronomer knows the fewest decrees that finish a world, and can advise on the next one.
import ./calendar { Act, Calendar, Custom, Decree, Month, decrees_between, most_change, span }
import ./pins { Position, leaves_alone }
import ./sky { Sky }
import ./verdict { finishes, keeps }
import ./world { Occasion, World }

part proofs/astronomer

// A choice of the first few months. `detour` counts the decrees between it and the keeper's own.
data Route { months: List<Month> = [], decrees: Int = 0, detour: Int = 0 }

// How many decrees it takes to turn the months at the start of `from` into those of `to`.
pub spec fn decrees_apart(from: [Month], to: [Month]) -> Int {
  claim 0 <= result <= 99 * to.size

  last = to.size - 1
  if not 0 <= last < from.size { return 0 }
  decrees_apart(from, to[..last]) + decrees_between(from[last], to[last])
}

// The calendar is one of this world's, and keeps all its festivals.
spec fn solves(world: World, calendar: Calendar) -> Bool {
  calendar.custom == world.custom() and finishes(world, calendar)
}

// No keeper could finish the world in fewer decrees than this calendar does.
spec fn is_cheapest(world: World, calendar: Calendar) -> Bool {
  solves(world, calendar) and every rival: Calendar {
    if solves(world, rival) { calendar.decree_count() <= rival.decree_count() }
  }
}

// The rival finishes the world, with its first `fixed` months as they are in `current`.
spec fn solves_from(world: World, current: Calendar, fixed: Int, rival: Calendar) -> Bool {
  solves(world, rival) and leaves_alone(current, fixed, rival.months)
}

// No finish that leaves those months alone takes fewer decrees than the goal.
spec fn is_cheapest_from(world: World, current: Calendar, fixed: Int, goal: Calendar) -> Bool {
  solves_from(world, current, fixed, goal) and every rival: Calendar {
    if solves_from(world, current, fixed, rival) { goal.decree_count() <= rival.decree_count() }
  }
}

// The decree leaves the keeper nearer to one such goal than they were to any, so decrees like it
// get there.
spec fn leads_nearer(world: World, current: Calendar, fixed: Int, decree: Decree) -> Bool {
  any goal: Calendar {
    is_cheapest_from(world, current, fixed, goal) and every other: Calendar {
      if is_cheapest_from(world, current, fixed, other) {
        decrees_apart(current.after(decree).months, goal.months)
          < decrees_apart(current.months, other.months)
      }
    }
  }
}

spec fn is_dead_end(world: World, current: Calendar, fixed: Int) -> Bool {
  every rival: Calendar { not solves_from(world, current, fixed, rival) }
}

fn month_choices(custom: Custom, current: Month, is_fixed: Bool) -> List<Month> {
  claim every month: Month {
    result.has(month) == is_choice(custom, current, is_fixed, month)
  }

  if is_fixed { return [current] }
  var choices = List<Month>()
  for days in custom.month_days - most_change..=custom.month_days + most_change {
    choices.push(Month { days })
    choices.push(Month { days, leap_days: custom.leap_days })
  }

  choices
}

// Adds a month to each route in every way. Later months only care about the day on which a route
// ends, so just the best route to each day is kept.
fn extend(
  routes: Map<Int, Route>,
  custom: Custom,
  current: Month,
  is_fixed: Bool,
) -> Map<Int, Route> {
  claim every end, longer in result { is_extension(routes, custom, current, is_fixed, end, longer) }
  claim every start, route in routes {
    every month: Month {
      if is_choice(custom, current, is_fixed, month) {
        covers(result, custom, current, start, route, month)
      }
    }
  }

  choices = month_choices(custom, current, is_fixed)
  plain = custom.plain_month()
  var extended = Map<Int, Route>()
  for start, route in routes {
    invariant every from, done in routes {
      _rest.has(from)
        or every month in choices { covers(extended, custom, current, from, done, month) }
    }

    spec before = extended
    for at, month in choices {
      // Nothing is added but real extensions, and no day's route gets worse.
      invariant every end, longer in extended {
        is_extension(routes, custom, current, is_fixed, end, longer)
      }

      invariant every end, was in before { reaches(extended, end, was.decrees, was.detour) }
      invariant every tried in choices[..at] {
        covers(extended, custom, current, start, route, tried)
      }

      end = start + span(month)
      if end > custom.horizon() { continue }
      decrees = route.decrees + decrees_between(plain, month)
      detour = route.detour + decrees_between(current, month)
      if extended.get(end) is some(best) and (best.decrees, best.detour) <= (decrees, detour) {
        continue
      }

      extended[end] = Route { months: route.months + [month], decrees, detour }
    }
  }

  extended
}

// Drops the routes after which the month would start on the wrong day for one of its festivals.
fn drop_misses(edit routes: Map<Int, Route>, sky: Sky, occasions: [Occasion], index: Int) {
  claim every start, route in routes {
    (old routes).get(start) == route and is_good_start(sky, occasions, index, start)
  }

  claim every start, route in old routes {
    if is_good_start(sky, occasions, index, start) { routes.get(start) == route }
  }

  due = occasions.filter(occasion => occasion.date.month == index)
  routes.retain((start, _) => due.all(it => sky.suits(it.needs, start + it.date.day - 1)))
}

// The best route through all the months to each day on which one can end.
fn finished_routes(
  sky: Sky,
  occasions: [Occasion],
  current: Calendar,
  fixed: Int,
) -> Map<Int, Route> {
  claim are_sound(result, sky, occasions, current, fixed, current.months.size)
  claim are_unbeaten(result, sky, occasions, current, fixed, current.months.size)

  var routes = Map<Int, Route>()
  routes[0] = Route {}
  for index, month in current.months {
    // Each route is a real beginning, and no finished calendar begins better than they do.
    invariant are_sound(routes, sky, occasions, current, fixed, index)
    invariant are_unbeaten(routes, sky, occasions, current, fixed, index)

    spec all = routes
    drop_misses(edit routes, sky, occasions, index)
    spec left = routes
    routes = extend(routes, current.custom, month, index < fixed)
    prove every end, longer in routes {
      longer.months.size == index + 1 and is_sound(end, longer, sky, occasions, current, fixed)
    } by {
      an_extension_is_sound(left, sky, occasions, current, fixed, index, end, longer)
    }

    prove every rival: Calendar {
      if is_rival(sky, occasions, current, fixed, rival) {
        matches(routes, current, rival, index + 1)
      }
    } by {
      prove matches(all, current, rival, index)
      prove matches(left, current, rival, index)
      a_rival_is_matched_again(left, routes, current, fixed, rival, index)
    }
  }

  routes
}

// Of the finishes that leave the first `fixed` months alone, this has the fewest decrees, and is
// the most like `current` of those that do.
pub fn cheapest_finish(world: World, current: Calendar, fixed: Int = 0) -> Calendar? {
  require world.has_firm_dates() and current.custom == world.custom()
  claim if result is some(cheapest) { solves_from(world, current, fixed, cheapest) }
  claim every rival: Calendar {
    if solves_from(world, current, fixed, rival) {
      result is some(cheapest)
        and cheapest.decree_count() <= rival.decree_count()
        and if cheapest.decree_count() == rival.decree_count() {
          decrees_apart(current.months, cheapest.months)
            <= decrees_apart(current.months, rival.months)
        }
    }
  }

  (sky, occasions) = (world.sky(), world.occasions())
  prove every it in occasions {
    0 <= it.date.month < current.months.size
      and not it.date.is_leap
      and 1 <= it.date.day <= current.custom.month_days - most_change
  }

  prove every rival: Calendar {
    if rival.custom == current.custom {
      finishes(world, rival) == has_good_starts(sky, occasions, rival.months)
    }
  } by {
    good_starts_finish(sky, occasions, rival)
  }

  finished = finished_routes(sky, occasions, current, fixed).values()
  cheapest = try finished.min_by(route => (route.decrees, route.detour))
  Calendar.with_months(current.custom, cheapest.months)
}

pub fn fewest_decrees(world: World) -> Int? {
  // It can be done in this many, and no keeper could do it in fewer.
  claim if result is some(fewest) {
    any calendar: Calendar {
      solves(world, calendar) and calendar.decree_count() == fewest
    }
  }

  claim every calendar: Calendar {
    if solves(world, calendar) { result is some(fewest) and fewest <= calendar.decree_count() }
  }

  cheapest_finish(world, Calendar(world.custom())).map(cheapest => cheapest.decree_count())
}

// What the pins leave open.
pub type Outlook = finish_in(decrees: Int) | dead_end(Occasion)

pub fn outlook(world: World, position: Position) -> Outlook? {
  spec current = position.calendar
  spec fixed = position.fixed_count()
  claim (result is none) == position.pins.is_empty()

  // With these pins it can be done in this many, and in no fewer.
  claim if result is some(:finish_in(decrees)) {
    (any cheapest: Calendar {
      solves_from(world, current, fixed, cheapest) and cheapest.decree_count() == decrees
    })
      and every rival: Calendar {
        if solves_from(world, current, fixed, rival) { decrees <= rival.decree_count() }
      }
  }

  // Otherwise nothing finishes, and this is the earliest pin that would see to that alone.
  claim if result is some(:dead_end(named)) {
    is_dead_end(world, current, fixed)
      and position.pins.has(named)
      and is_dead_end(world, current, named.date.month)
      and every pin in position.pins {
        if pin.date.month < named.date.month { not is_dead_end(world, current, pin.date.month) }
      }
  }

  var culprit = try position.latest_pin()
  if cheapest_finish(world, position.calendar, fixed: culprit.date.month) is some(cheapest) {
    return :finish_in(cheapest.decree_count())
  }

  for pin in position.pins {
    if pin.date.month < culprit.date.month
        and cheapest_finish(world, position.calendar, fixed: pin.date.month) is none {
      culprit = pin
    }
  }

  :dead_end(culprit)
}

fn acts_toward(from: Month, to: Month) -> List<Act> {
  claim every act: Act { result.has(act) == leads_toward(act, from, to) }

  var acts = List<Act>()
  if from.has_leap() and not to.has_leap() { acts.push(:strike_leap) }
  if to.has_leap() and not from.has_leap() { acts.push(:insert_leap) }
  if to.days < from.days { acts.push(:shorten) }
  if to.days > from.days { acts.push(:lengthen) }
  acts
}

// The earliest decree that leads toward a cheapest finish, of those that leave the first `fixed`
// months alone. It's none once the keeper has one.
pub fn advice(world: World, calendar: Calendar, fixed: Int = 0) -> Decree? {
  claim if result is some(decree) {
    calendar.refusal(decree) is none
      and decree.month >= fixed
      and leads_nearer(world, calendar, fixed, decree)
  }

  // If there's such a finish, there's advice for every calendar but a cheapest one.
  claim every rival: Calendar {
    if solves_from(world, calendar, fixed, rival) {
      (result is none) == is_cheapest_from(world, calendar, fixed, calendar)
    }
  }

  cheapest = try cheapest_finish(world, calendar, fixed: fixed)
  for index, month in calendar.months {
    // So far, every decree toward the cheapest finish has been refused.
    invariant is_blocked(calendar, cheapest, index)

    acts = acts_toward(month, cheapest.months[index])
    for at, act in acts {
      // So has each that's been tried in this month.
      invariant every tried in acts[..at] {
        calendar.refusal(Decree { act: tried, month: index }) is not none
      }

      decree = Decree { act, month: index }
      if calendar.refusal(decree) is none {
        proof a_step_is_nearer(calendar, decree, cheapest, cheapest.months.size)
        proof none_apart_from_itself(calendar.months, calendar.months.size)
        return decree
      }
    }
  }

  proof only_the_goal_is_blocked(calendar, cheapest)
  none
}

pub type Hint = proclaim(Decree) | unpin(Occasion)

// The next move toward the world's fewest decrees. Each hint pulls a pin or brings that nearer, and
// none adds a pin, so they get there.
pub fn hint(world: World, position: Position) -> Hint? {
  spec current = position.calendar
  spec fixed = position.fixed_count()

  // In a world that can be finished, there's a hint for every calendar but a cheapest one.
  claim every rival: Calendar {
    if solves(world, rival) { (result is none) == is_cheapest(world, current) }
  }

  // The pins permit the decree, and the goals that it leads toward are the world's cheapest.
  claim if result is some(:proclaim(decree)) {
    position.obstacle(decree) is none
      and leads_nearer(world, current, fixed, decree)
      and every goal: Calendar {
        if is_cheapest_from(world, current, fixed, goal) { is_cheapest(world, goal) }
      }
  }

  // A pin is only pulled if the pins rule out every cheapest finish, and then it's the latest.
  claim if result is some(:unpin(named)) {
    position.pins.has(named)
      and (every pin in position.pins { pin.date.month <= named.date.month })
      and every goal: Calendar {
        if is_cheapest(world, goal) { not leaves_alone(current, fixed, goal.months) }
      }
  }

  if position.latest_pin() is some(latest) {
    cheapest = cheapest_finish(world, position.calendar, fixed: latest.date.month)
    if cheapest.map(it => it.decree_count()) != fewest_decrees(world) { return :unpin(latest) }
  }

  :proclaim(try advice(world, position.calendar, fixed: position.fixed_count()))
}

// A tablet has three seals if no keeper could do better, and two if it comes close.
pub fn seals(decrees: Int, fewest: Int) -> Int {
  if decrees <= fewest { 3 } else if decrees <= fewest + 2 { 2 } else { 1 }
}
