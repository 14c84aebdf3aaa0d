// The part of the spiral that a month covers, in days.
import ./calendar { Calendar, span }

// Its leap month runs from `end` to `leap_end`, which are equal if it has none.
pub data Stretch { start: F64, end: F64, leap_end: F64 }

pub fn stretches(calendar: Calendar) -> List<Stretch> {
  List.filled_by(calendar.months.size, index => {
    (start, month) = (calendar.start_of(index), calendar.months[index])
    Stretch { start: F64(start), end: F64(start + month.days), leap_end: F64(start + span(month)) }
  })
}

// The months as they are partway through a slide, where `progress` runs from 0 to 1. The slide
// starts quickly and settles gently.
pub fn partway(from: [Stretch], to: [Stretch], progress: F64) -> List<Stretch> {
  left = (1.0 - progress).powi(3)
  List.filled_by(to.size, index => {
    (past, goal) = (from[index], to[index])
    Stretch {
      start: goal.start + (past.start - goal.start) * left,
      end: goal.end + (past.end - goal.end) * left,
      leap_end: goal.leap_end + (past.leap_end - goal.leap_end) * left,
    }
  })
}
