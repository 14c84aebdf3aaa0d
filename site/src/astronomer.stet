// The astronomer knows the fewest decrees that finish a world, and can advise on the next one.
import ./calendar { Act, Calendar, Custom, Decree, Month, decrees_between, most_change, span }
import ./world { World }

// A choice of the first few months. `detour` counts the decrees between it and the keeper's own.
data Route { months: List<Month> = [], decrees: Int = 0, detour: Int = 0 }

fn month_choices(custom: Custom) -> List<Month> {
  var choices = List<Month>()
  for days in custom.month_days - most_change..=custom.month_days + most_change {
    choices.push(Month { days })
    choices.push(Month { days, leap_days: custom.leap_days })
  }

  choices
}

// Adds a month to each route in every way. Later months only care about the day on which a route
// ends, so just the best route to each day is kept.
fn extend(routes: Map<Int, Route>, custom: Custom, current: Month) -> Map<Int, Route> {
  choices = month_choices(custom)
  var extended = Map<Int, Route>()
  for start, route in routes {
    for month in choices {
      end = start + span(month)
      if end > custom.horizon() { continue }
      decrees = route.decrees + decrees_between(Month { days: custom.month_days }, month)
      detour = route.detour + decrees_between(current, month)
      if extended.get(end) is some(best) and (best.decrees, best.detour) <= (decrees, detour) {
        continue
      }

      extended[end] = Route { months: route.months + [month], decrees, detour }
    }
  }

  extended
}

// Of the finished calendars with the fewest decrees, this is the one that's most like `current`.
pub fn best_calendar(world: World, current: Calendar) -> Calendar? {
  (sky, occasions) = (world.sky(), world.occasions())
  var routes = Map<Int, Route>()
  routes[0] = Route {}
  for index, month in current.months {
    due = occasions.filter(occasion => occasion.date.month == index)
    routes.retain((start, _) => due.all(it => sky.suits(it.needs, start + it.date.day - 1)))
    routes = extend(routes, current.custom, month)
  }

  finished = routes.values()
  best = try finished.min_by(route => (route.decrees, route.detour))
  Calendar.with_months(current.custom, best.months)
}

pub fn fewest_decrees(world: World) -> Int? {
  best_calendar(world, Calendar(world.custom())).map(best => best.decree_count())
}

fn acts_toward(from: Month, to: Month) -> List<Act> {
  var acts = List<Act>()
  if from.has_leap() and not to.has_leap() { acts.push(:strike_leap) }
  if to.has_leap() and not from.has_leap() { acts.push(:insert_leap) }
  if to.days < from.days { acts.push(:shorten) }
  if to.days > from.days { acts.push(:lengthen) }
  acts
}

// The earliest decree that leads toward a best calendar. It's none once the keeper has one.
pub fn advice(world: World, calendar: Calendar) -> Decree? {
  claim if result is some(decree) { calendar.refusal(decree) is none }

  best = try best_calendar(world, calendar)
  for index, month in calendar.months {
    for act in acts_toward(month, best.months[index]) {
      decree = Decree { act, month: index }
      if calendar.refusal(decree) is none { return decree }
    }
  }

  none
}

// A tablet has three seals if no keeper could do better, and two if it comes close.
pub fn seals(decrees: Int, fewest: Int) -> Int {
  if decrees <= fewest { 3 } else if decrees <= fewest + 2 { 2 } else { 1 }
}
