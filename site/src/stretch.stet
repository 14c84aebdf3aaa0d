// The part of the spiral that a month covers, in days.
import ./calendar { Calendar, span }

// Its leap month runs from `end` to `leap_end`, which are equal if it has none.
pub data Stretch { start: F64, end: F64, leap_end: F64 }

pub fn stretches(calendar: Calendar) -> List<Stretch> {
  List.filled_by(calendar.months.size, index => {
    (start, month) = (calendar.start_of(index), calendar.months[index])
    Stretch { start: F64(start), end: F64(start + month.days), leap_end: F64(start + span(month)) }
  })
}
