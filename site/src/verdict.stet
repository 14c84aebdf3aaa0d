// Judges a calendar against a world's festivals.
import ./calendar { Calendar }
import ./sky { Sky }
import ./world { Occasion, World }

// `gap` is how many days later the festival would have to be for all its needs to be met. It's none
// if no charted day meets them. `need_gaps` has the same for each need, taken alone.
pub data Verdict { occasion: Occasion, day: Int, gap: Int?, need_gaps: List<Int?> }

pub fn Verdict.is_kept(self) -> Bool { @gap == 0 }

pub fn judge(sky: Sky, calendar: Calendar, occasion: Occasion) -> Verdict {
  claim result.occasion == occasion and calendar.day_of(occasion.date) == result.day
  claim result.is_kept() == (every need in occasion.needs { sky.meets(need, result.day) })

  // Moving the festival by its gap would keep it, and no smaller move would.
  claim sky.is_gap(occasion.needs, result.day, result.gap)
  claim result.need_gaps.size == occasion.needs.size and every index, need in occasion.needs {
    sky.is_gap([need], result.day, result.need_gaps[index])
  }

  day = calendar.day_of(occasion.date) else panic("a festival's date is missing from the calendar")
  need_gaps = occasion.needs.map(need => sky.days_to([need], day))
  Verdict { occasion, day, gap: sky.days_to(occasion.needs, day), need_gaps }
}

pub fn judge_all(world: World, calendar: Calendar) -> List<Verdict> {
  world.occasions().map(occasion => judge(world.sky(), calendar, occasion))
}

pub fn keeps_all(sky: Sky, calendar: Calendar, occasions: [Occasion]) -> Bool {
  // Nobody is given the tablet while a festival lacks something, or denied it when none does.
  claim result == (every occasion in occasions {
    every need in occasion.needs {
      calendar.day_of(occasion.date) is some(day) and sky.meets(need, day)
    }
  })

  for at, occasion in occasions {
    invariant every earlier in occasions[..at] {
      every need in earlier.needs {
        calendar.day_of(earlier.date) is some(day) and sky.meets(need, day)
      }
    }

    if not judge(sky, calendar, occasion).is_kept() { return false }
  }

  true
}

pub fn is_finished(world: World, calendar: Calendar) -> Bool {
  keeps_all(world.sky(), calendar, world.occasions())
}
