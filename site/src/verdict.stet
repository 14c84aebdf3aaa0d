// Judges a calendar against a world's festivals.
import ./calendar { Calendar }
import ./sky { Sky }
import ./world { Occasion, World }

// `gap` is how many days later the festival would have to be for all its needs to be met. It's none
// if no charted day meets them. `need_gaps` has the same for each need, taken alone.
pub data Verdict { occasion: Occasion, day: Int, gap: Int?, need_gaps: List<Int?> }

pub fn Verdict.is_kept(self) -> Bool { @gap == 0 }

// A festival is marked as kept exactly when all its needs hold on its day. Moving it by its gap
// would keep it, and no smaller move would. The same goes for each need, taken alone.
pub spec fn is_true_verdict(
  sky: Sky,
  calendar: Calendar,
  occasion: Occasion,
  verdict: Verdict,
) -> Bool {
  verdict.occasion == occasion
    and calendar.day_of(occasion.date) == verdict.day
    and verdict.is_kept() == (every need in occasion.needs { sky.meets(need, verdict.day) })
    and sky.is_gap(occasion.needs, verdict.day, verdict.gap)
    and verdict.need_gaps.size == occasion.needs.size
    and every index, need in occasion.needs {
      sky.is_gap([need], verdict.day, verdict.need_gaps[index])
    }
}

pub fn judge(sky: Sky, calendar: Calendar, occasion: Occasion) -> Verdict {
  claim is_true_verdict(sky, calendar, occasion, result)

  day = calendar.day_of(occasion.date) else panic("a festival's date is missing from the calendar")
  need_gaps = occasion.needs.map(need => sky.days_to([need], day))
  Verdict { occasion, day, gap: sky.days_to(occasion.needs, day), need_gaps }
}

pub fn judge_all(world: World, calendar: Calendar) -> List<Verdict> {
  // Each of the world's occasions has its verdict, under the world's own sky whatever the calendar.
  claim result.size == world.occasions().size
  claim every index, occasion in world.occasions() {
    is_true_verdict(world.sky(), calendar, occasion, result[index])
  }

  world.occasions().map(occasion => judge(world.sky(), calendar, occasion))
}

// The occasion's date is in the calendar, on a day that meets all its needs.
pub spec fn keeps(sky: Sky, calendar: Calendar, occasion: Occasion) -> Bool {
  calendar.day_of(occasion.date) is some(day) and sky.suits(occasion.needs, day)
}

pub fn keeps_all(sky: Sky, calendar: Calendar, occasions: [Occasion]) -> Bool {
  claim result == (every occasion in occasions { keeps(sky, calendar, occasion) })

  for at, occasion in occasions {
    invariant every earlier in occasions[..at] { keeps(sky, calendar, earlier) }

    if not judge(sky, calendar, occasion).is_kept() { return false }
  }

  true
}

// Every festival is kept, in every year in which it's held.
pub spec fn finishes(world: World, calendar: Calendar) -> Bool {
  every festival in world.festivals {
    every occasion: Occasion {
      if world.holds(festival, occasion) { keeps(world.sky(), calendar, occasion) }
    }
  }
}

pub fn is_finished(world: World, calendar: Calendar) -> Bool {
  // Nobody is given the tablet while a festival lacks something, or denied it when none does.
  claim result == finishes(world, calendar)

  // So it's on offer exactly when all the festivals on the page are marked as kept.
  claim if judge_all(world, calendar) returns verdicts {
    result == every verdict in verdicts { verdict.is_kept() }
  }

  occasions = world.occasions()
  keeps_all(world.sky(), calendar, occasions)
}
