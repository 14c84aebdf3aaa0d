// Which of a festival's gold days decrees could still put it on.
import ./astronomer { decrees_apart, is_step, some_decree_is_nearer }
import ./calendar { Calendar, Custom, Decree, Month, most_change, span }
import ./pins { Position, is_firm, leaves_alone }
import ./world { Occasion }

part proofs/reach

// Making these decrees in turn gives the goal, and none of them is refused.
spec fn leads_to(position: Position, run: [Decree], goal: Calendar) -> Bool {
  first = run.first() else return position.calendar == goal
  position.obstacle(first) is none and leads_to(position.after(first), run[1..], goal)
}

// Some run of decrees would put the festival on this day, with the pins left in.
spec fn can_land_on(position: Position, occasion: Occasion, day: Int) -> Bool {
  any goal: Calendar {
    goal.day_of(occasion.date) == day and any run: List<Decree> { leads_to(position, run, goal) }
  }
}

// Whether a month could start on this day, with the first `fixed` months left alone.
fn can_start_on(calendar: Calendar, fixed: Int, month: Int, start: Int) -> Bool {
  require 0 <= fixed and 0 <= month < calendar.months.size
  claim result == any goal: Calendar {
    is_open(calendar, fixed, goal) and goal.start_of(month) == start
  }

  prove every goal: Calendar {
    if is_open(calendar, fixed, goal) {
      any leaps: Int { adds_up(calendar, fixed, month, goal.start_of(month), leaps) }
    }
  } by {
    each_start_adds_up(calendar, fixed, month, goal)
  }

  custom = calendar.custom

  // The months from here on have to fit the charted sky, and may be shortened to do so.
  shortest_rest = (calendar.months.size - month) * (custom.month_days - most_change)
  if start + shortest_rest > custom.horizon() { return false }

  // Each free month before it may have a leap month, and may gain or lose a few days.
  free = month - min(fixed, month)
  slide = start - calendar.start_of(month - free) - free * custom.month_days
  for leaps in 0..=free {
    invariant every fewer in 0..leaps { not adds_up(calendar, fixed, month, start, fewer) }

    if (slide - leaps * custom.leap_days).abs() <= free * most_change {
      proof some_goal_starts_there(calendar, fixed, month, start, leaps)
      return true
    }
  }

  false
}

pub fn days_in_reach(position: Position, occasion: Occasion) -> List<Int> {
  require is_firm(position.calendar, occasion)
  claim every day: Int {
    result.has(day)
      == (position.sky.suits(occasion.needs, day) and can_land_on(position, occasion, day))
  }

  proof runs_lead_to_open_calendars(position)
  (fixed, date) = (position.fixed_count(), occasion.date)
  var days = List<Int>()
  for day in 0..position.sky.charted_days {
    if position.sky.suits(occasion.needs, day)
        and can_start_on(position.calendar, fixed, date.month, day - (date.day - 1)) {
      days.push(day)
    }
  }

  days
}

// The nearest of these days on each side of a festival's own.
pub fn nearest_each_side(days: [Int], own: Int) -> (Int?, Int?) {
  claim if result.0 is some(before) { days.has(before) and before < own }
  claim if result.1 is some(after) { days.has(after) and after > own }
  claim every day in days {
    (if day < own { result.0 is some(before) and day <= before })
      and (if day > own { result.1 is some(after) and after <= day })
  }

  (days.filter(day => day < own).max(), days.filter(day => day > own).min())
}
