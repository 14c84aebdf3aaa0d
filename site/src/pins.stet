// A pin holds a kept festival on its day, by fixing all the months before its own.
import ./calendar { Calendar, Decree, Month, Refusal, most_change }
import ./sky { Sky }
import ./verdict { keeps }
import ./world { Occasion }

// What a move changes: the keeper's calendar, and the festivals that are pinned on it.
pub type Position {
  pub readonly sky: Sky,
  pub readonly calendar: Calendar,
  pub readonly pins: List<Occasion>,
}
  // A pinned festival is always kept.
  claim every pin in @pins { keeps(@sky, @calendar, pin) and is_firm(@calendar, pin) }

// Why a decree, or the clearing of some, is refused.
pub type Obstacle = pin(Occasion) | limit(Refusal)

// No decree in the festival's own month can take away its date.
pub fn is_firm(calendar: Calendar, occasion: Occasion) -> Bool {
  0 <= occasion.date.month < calendar.months.size
    and not occasion.date.is_leap
    and 1 <= occasion.date.day <= calendar.custom.month_days - most_change
}

pub fn Position.new(sky: Sky, calendar: Calendar) -> Position {
  claim result.sky == sky and result.calendar == calendar and result.pins.is_empty()

  Position { sky, calendar, pins: [] }
}

// Returns false, and changes nothing, if the festival isn't kept.
pub fn Position.pin(edit self, occasion: Occasion) -> Bool {
  require is_firm(@calendar, occasion)
  claim result == keeps(@sky, @calendar, occasion)
  claim @sky == old @sky and @calendar == old @calendar
  claim every other: Occasion {
    @pins.has(other) == ((old @pins).has(other) or (result and other == occasion))
  }

  day = @calendar.day_of(occasion.date) else panic("a firm date is missing from the calendar")
  if not @sky.suits(occasion.needs, day) { return false }
  if not @pins.has(occasion) { @pins.push(occasion) }
  true
}

pub fn Position.unpin(edit self, occasion: Occasion) {
  claim @sky == old @sky and @calendar == old @calendar
  claim every other: Occasion {
    @pins.has(other) == ((old @pins).has(other) and other != occasion)
  }

  @pins.retain(pin => pin != occasion)
}

pub fn Position.latest_pin(self) -> Occasion? { @pins.max_by(pin => pin.date.month) }

// The earliest of the pins that fix this month.
fn Position.first_pin_after(self, month: Int) -> Occasion? {
  @pins.filter(pin => month < pin.date.month).min_by(pin => pin.date.month)
}

// How many months are fixed, counting from the first.
pub fn Position.fixed_count(self) -> Int {
  claim 0 <= result <= @calendar.months.size
  claim every month in 0..@calendar.months.size {
    (month < result) == (any pin in @pins { month < pin.date.month })
  }

  if @latest_pin() is some(pin) { pin.date.month } else { 0 }
}

// These months are the same as the calendar's in its first `fixed`, as far as they go.
pub spec fn leaves_alone(calendar: Calendar, fixed: Int, months: [Month]) -> Bool {
  every index in 0..months.size {
    if index < fixed and index < calendar.months.size { months[index] == calendar.months[index] }
  }
}

pub fn Position.obstacle(self, decree: Decree) -> Obstacle? {
  // Pins refuse every decree in a fixed month, and no other.
  claim (result is none) == (decree.month >= @fixed_count() and @calendar.refusal(decree) is none)

  // A pin comes ahead of any other reason, and it's the earliest that would move.
  claim every moved in @pins {
    if decree.month < moved.date.month {
      result is some(:pin(named))
        and @pins.has(named)
        and decree.month < named.date.month <= moved.date.month
    }
  }

  if @first_pin_after(decree.month) is some(pin) { return :pin(pin) }
  :limit(try @calendar.refusal(decree))
}

// Whether some month before the decree's own would accept the same act.
pub fn Position.accepts_earlier(self, decree: Decree) -> Bool {
  for month in 0..decree.month {
    if @obstacle(Decree { ..decree, month }) is none { return true }
  }

  false
}

// The position as it would be after a decree. One that's refused changes nothing.
pub fn Position.after(self, decree: Decree) -> Position {
  claim result.sky == @sky and result.pins == @pins
  claim result.calendar
    == (if @obstacle(decree) is none { @calendar.after(decree) } else { @calendar })

  // No decree takes a pinned festival off its day.
  claim every pin in @pins {
    result.calendar.day_of(pin.date) == @calendar.day_of(pin.date)
  }

  var next = self
  if @obstacle(decree) is none { _ = next.calendar.enact(decree) }
  next
}

// Why the calendar can't be cleared from this month on. To repeal a decree is to reverse it, so a
// fixed month refuses that too.
pub fn Position.obstacle_to_clearing(self, first: Int) -> Obstacle? {
  require 0 <= first <= @calendar.months.size

  spec plain = Month { days: @calendar.custom.month_days }

  // It's allowed exactly when it changes no fixed month, and stays within the charted sky.
  claim (result is none)
    == ((every month in first..@fixed_count() { @calendar.months[month] == plain })
      and @calendar.cleared_from(first) is not none)

  // A pin comes ahead of the sky, and it's the earliest that has a repealed decree before it.
  claim every held in @pins {
    if any month in first..held.date.month { @calendar.months[month] != plain } {
      result is some(:pin(named)) and named.date.month <= held.date.month
    }
  }

  claim if result is some(:pin(named)) {
    @pins.has(named) and any month in first..named.date.month { @calendar.months[month] != plain }
  }

  usual = @calendar.custom.plain_month()
  if @calendar.months[first..].find_where(month => month != usual) is some(skipped) {
    if @first_pin_after(first + skipped) is some(pin) { return :pin(pin) }
  }

  if @calendar.cleared_from(first) is none { return :limit(:past_the_sky) }
  none
}

// The position as it would be after clearing. If that's refused, it changes nothing.
pub fn Position.cleared_from(self, first: Int) -> Position {
  require 0 <= first <= @calendar.months.size
  claim result.sky == @sky and result.pins == @pins
  claim if @obstacle_to_clearing(first) is none {
    @calendar.cleared_from(first) == result.calendar
  } else {
    result.calendar == @calendar
  }

  // No clearing changes a fixed month, or takes a pinned festival off its day.
  claim leaves_alone(@calendar, @fixed_count(), result.calendar.months)
  claim every pin in @pins {
    result.calendar.day_of(pin.date) == @calendar.day_of(pin.date)
  }

  if @obstacle_to_clearing(first) is not none { return self }
  calendar = @calendar.cleared_from(first) else panic("a clearing that's allowed passes the sky")
  Position { ..self, calendar }
}
