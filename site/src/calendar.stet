// A calendar gives dates to days. A day is a whole number, counted from 0 at the world's first
// dawn. The calendar knows nothing of the sky, so nothing here can move the moon or the seasons.
import json { Json }

// A month may be this many days longer or shorter than is usual.
pub const most_change = 2

pub type MonthLength = Int where 1 <= it <= 99
pub type UsualLength = Int where 5 <= it <= 40
pub type LeapDays = Int where 0 <= it <= 40

// What a calendar is like before any decree. Decrees may add `spare_days` to it in all.
pub data Custom {
  month_count: u8,
  month_days: UsualLength,
  leap_days: UsualLength,
  spare_days: u16,
}

// A leap month is kept with the month that it follows, so that inserting one renumbers no month.
pub data Month is Json { days: MonthLength, leap_days: LeapDays = 0 }

// Months are counted from 0, straight through the years. The days of a month are counted from 1.
pub data Date { month: Int, day: Int, is_leap: Bool = false }

pub type Act = lengthen | shorten | insert_leap | strike_leap
pub data Decree { act: Act, month: Int }
pub type Refusal = no_such_month | too_long | too_short | has_leap | has_no_leap | past_the_sky

pub type Calendar { pub readonly custom: Custom, pub readonly months: List<Month> }
  claim @months.size == @custom.month_count
  claim @months.sum(span) <= @custom.horizon()
  claim every month in @months { @custom.allows(month) }

pub fn Calendar.new(custom: Custom) -> Calendar {
  claim result.custom == custom and result.decree_count() == 0
  claim every month in result.months { month.days == custom.month_days and month.leap_days == 0 }

  Calendar { custom, months: List.filled(custom.month_count, custom.plain_month()) }
}

// The calendar with these months, or none if no decrees could have made it.
pub fn Calendar.with_months(custom: Custom, months: [Month]) -> Calendar? {
  claim if result is some(made) { made.custom == custom and made.months == months }
  claim every calendar: Calendar {
    if calendar.custom == custom and calendar.months == months { result == calendar }
  }

  if months.size != custom.month_count or months.sum(span) > custom.horizon() { return none }
  if not months.all(month => custom.allows(month)) { return none }
  Calendar { custom, months }
}

// A month in which no decree stands.
pub fn Custom.plain_month(self) -> Month { Month { days: @month_days } }

pub fn Custom.allows(self, month: Month) -> Bool {
  (month.days - @month_days).abs() <= most_change
    and (month.leap_days == 0 or month.leap_days == @leap_days)
}

// The most days that a calendar may have.
pub fn Custom.horizon(self) -> Int { Int(@month_count) * @month_days + @spare_days }

pub fn Month.has_leap(self) -> Bool { @leap_days > 0 }

// The days of a month, together with those of its leap month.
pub fn span(month: Month) -> Int { month.days + month.leap_days }

pub fn Calendar.day_count(self) -> Int { @months.sum(span) }

// How many decrees it takes to turn one month into another.
pub fn decrees_between(from: Month, to: Month) -> Int {
  (to.days - from.days).abs() + (if to.has_leap() == from.has_leap() { 0 } else { 1 })
}

// Only the decrees that still stand are counted, so one that's reversed costs nothing.
pub fn Calendar.decree_count(self) -> Int {
  claim result
    == @months.sum(month => (month.days - @custom.month_days).abs() + min(month.leap_days, 1))

  @decrees_from(0)
}

// How many decrees stand in this month and the later ones.
pub fn Calendar.decrees_from(self, first: Int) -> Int {
  require 0 <= first <= @months.size
  claim result >= 0
  claim (result == 0) == every index in first..@months.size {
    @months[index].days == @custom.month_days and @months[index].leap_days == 0
  }

  @months[first..].sum(month => decrees_between(@custom.plain_month(), month))
}

pub fn Calendar.start_of(self, month: Int) -> Int {
  require 0 <= month <= @months.size

  @months[..month].sum(span)
}

// The day that has this date, or none if the calendar has no such date.
pub fn Calendar.day_of(self, date: Date) -> Int? {
  month = try @months.get(date.month)
  (skipped, length) = if date.is_leap { (month.days, month.leap_days) } else { (0, month.days) }
  if not 1 <= date.day <= length { return none }
  @start_of(date.month) + skipped + date.day - 1
}

pub fn Calendar.date_of(self, day: Int) -> Date? {
  // There are no gaps: every day from the first to the last has a date of its own.
  claim (result is not none) == (0 <= day < @day_count())
  claim if result is some(date) { @day_of(date) == day }

  if day < 0 { return none }
  var start = 0
  for index, month in @months {
    invariant start == @start_of(index) and start <= day

    passed = day - start
    if passed < month.days { return Date { month: index, day: passed + 1 } }
    if passed < span(month) {
      return Date { month: index, day: passed - month.days + 1, is_leap: true }
    }

    start += span(month)
  }

  none
}

// No date is skipped or shares its day with another.
pub proof fn each_date_has_its_own_day(calendar: Calendar, date: Date) {
  claim if calendar.day_of(date) is some(day) { calendar.date_of(day) == date }
}

// Tomorrow is the next day of the same month, or else the first day of the month that follows.
pub proof fn dates_run_in_order(calendar: Calendar, today: Date, tomorrow: Date) {
  require calendar.day_of(today) is some(day) and calendar.day_of(tomorrow) == day + 1
  claim if tomorrow.month == today.month and tomorrow.is_leap == today.is_leap {
    tomorrow.day == today.day + 1
  } else {
    tomorrow.day == 1
      and tomorrow.month == (if tomorrow.is_leap { today.month } else { today.month + 1 })
  }
}

// How many days an act slides the dates after it.
pub fn Custom.slide(self, act: Act) -> Int {
  match act {
    :lengthen => 1
    :shorten => -1
    :insert_leap => @leap_days
    :strike_leap => -@leap_days
  }
}

pub fn Calendar.refusal(self, decree: Decree) -> Refusal? {
  // A decree is allowed exactly when it leaves its month within two days of the usual, with one
  // leap month or none, and leaves the calendar within the horizon.
  claim (result is none)
    == (@months.get(decree.month) is some(month)
      and @day_count() + @custom.slide(decree.act) <= @custom.horizon()
      and match decree.act {
        :lengthen => month.days + 1 <= @custom.month_days + 2
        :shorten => month.days - 1 >= @custom.month_days - 2
        :insert_leap => month.leap_days == 0
        :strike_leap => month.leap_days != 0
      })

  month = @months.get(decree.month) else return :no_such_month
  slide = @custom.slide(decree.act)
  match decree.act {
    :lengthen if month.days == @custom.month_days + most_change => :too_long
    :shorten if month.days == @custom.month_days - most_change => :too_short
    :insert_leap if month.has_leap() => :has_leap
    :strike_leap if not month.has_leap() => :has_no_leap
    else => if slide > 0 and @day_count() + slide > @custom.horizon() {
      :past_the_sky
    } else {
      none
    }
  }
}

// Returns false, and changes nothing, if the decree is refused.
pub fn Calendar.enact(edit self, decree: Decree) -> Bool {
  claim result == ((old self).refusal(decree) is none)
  claim result or identical(self, old self)
  claim @custom == old @custom

  // No other month changes its length.
  claim every index in 0..@months.size {
    index == decree.month or @months[index] == (old @months)[index]
  }

  // The months up to the decree's own start where they did, and all the later ones slide alike.
  claim if result {
    every index in 0..=@months.size {
      slide = if index > decree.month { @custom.slide(decree.act) } else { 0 }
      @start_of(index) == (old self).start_of(index) + slide
    }
  }

  if @refusal(decree) is not none { return false }
  edit month = @months[decree.month]
  match decree.act {
    :lengthen => month.days += 1
    :shorten => month.days -= 1
    :insert_leap => month.leap_days = @custom.leap_days
    :strike_leap => month.leap_days = 0
  }

  true
}

// The calendar as it would be after a decree.
pub fn Calendar.after(self, decree: Decree) -> Calendar {
  spec is_allowed = @refusal(decree) is none
  claim is_allowed or identical(result, self)
  claim result.custom == @custom

  // A decree does what it says to its own month, and nothing to any other.
  claim if is_allowed {
    (was, now) = (@months[decree.month], result.months[decree.month])
    match decree.act {
      :lengthen => now.days == was.days + 1 and now.leap_days == was.leap_days
      :shorten => now.days == was.days - 1 and now.leap_days == was.leap_days
      :insert_leap => now.days == was.days and now.leap_days == @custom.leap_days
      :strike_leap => now.days == was.days and now.leap_days == 0
    }
  }

  claim every index in 0..@months.size {
    index == decree.month or result.months[index] == @months[index]
  }

  // It's counted, or it takes one back. So no calendar can be reached in fewer than its count.
  claim if is_allowed { (result.decree_count() - @decree_count()).abs() == 1 }

  var next = self
  _ = next.enact(decree)
  next
}

// A decree works at the end of its month. Every day before that keeps its date, apart from the one
// day that a shortened month gives up.
pub proof fn earlier_dates_stand(calendar: Calendar, decree: Decree, day: Int) {
  require 0 <= decree.month < calendar.months.size

  spec month_end = calendar.start_of(decree.month) + calendar.months[decree.month].days

  require 0 <= day < (if decree.act == :shorten { month_end - 1 } else { month_end })

  claim calendar.after(decree).date_of(day) == calendar.date_of(day)

  if calendar.date_of(day) is some(date) {
    prove date.month <= decree.month
    each_date_has_its_own_day(calendar.after(decree), date)
  }
}

// Every date after the end of the decree's month slides by the same number of days. That includes
// the month's own leap month, unless the decree strikes it.
pub proof fn later_dates_slide(calendar: Calendar, decree: Decree, date: Date) {
  require calendar.refusal(decree) is none
  require date.month > decree.month
    or (date.month == decree.month and date.is_leap and decree.act != :strike_leap)
  claim if calendar.day_of(date) is some(day) {
    calendar.after(decree).day_of(date) == day + calendar.custom.slide(decree.act)
  }
}

// The calendar with no decree in this month or any later one. It's none if that would pass the
// horizon, as it can when shortened months get their days back.
pub fn Calendar.cleared_from(self, first: Int) -> Calendar? {
  require 0 <= first <= @months.size
  claim (result is none)
    == (@start_of(first) + (@months.size - first) * @custom.month_days > @custom.horizon())

  // Earlier months keep their decrees and their leap months, and all the others are plain.
  claim if result is some(cleared) {
    cleared.custom == @custom
      and (every index in 0..first { cleared.months[index] == @months[index] })
      and every index in first..@months.size {
        cleared.months[index].days == @custom.month_days and cleared.months[index].leap_days == 0
      }
  }

  // The count of decrees falls by just the number that stood there.
  claim if result is some(cleared) {
    cleared.decree_count() == @decree_count() - @decrees_from(first)
  }

  plain = List.filled(@months.size - first, @custom.plain_month())
  Calendar.with_months(@custom, @months[..first] + plain)
}

// Whether the decrees from month `first` up to `end` add as many days as they take away.
pub fn Calendar.decrees_cancel_out(self, first: Int, end: Int) -> Bool {
  require 0 <= first <= end <= @months.size

  @months[first..end].sum(span) == (end - first) * @custom.month_days
}

// Clearing changes no date before its month, not even in a leap month just ahead of it.
pub proof fn clearing_keeps_earlier_dates(calendar: Calendar, first: Int, day: Int) {
  require 0 <= first <= calendar.months.size and 0 <= day < calendar.start_of(first)
  claim if calendar.cleared_from(first) is some(cleared) {
    cleared.date_of(day) == calendar.date_of(day)
  }

  if calendar.cleared_from(first) is some(cleared) and calendar.date_of(day) is some(date) {
    prove date.month < first
    prove cleared.months[..date.month] == calendar.months[..date.month]
    each_date_has_its_own_day(cleared, date)
  }
}
