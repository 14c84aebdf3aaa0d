// The moon, the seasons and the market. Each depends only on a day's number, and never on its date.
// Day 0 has a new moon and a market, and is the first day of spring.

pub table Phase | label: Str {
  new_moon      | "new moon"
  first_quarter | "waxing half moon"
  full_moon     | "full moon"
  last_quarter  | "waning half moon"
}

pub type Season = spring | summer | autumn | winter
pub type Need = moon(Phase) | season(Season) | market

pub type Period = Int where 2 <= it <= 999

// The moon's period is counted in quarters of a day, since it seldom fits whole ones. The sky is
// charted for the first `charted_days` days.
pub data Sky {
  year_days: Period,
  moon_quarter_days: Period,
  market_days: Period,
  charted_days: Int,
}

pub fn Sky.season_on(self, day: Int) -> Season {
  // A day has the season of the quarter of the year in which it dawns.
  claim Int(result) * @year_days <= day.floor_mod(@year_days) * 4 < (Int(result) + 1) * @year_days

  Season.all[day.floor_mod(@year_days) * 4 / @year_days]
}

pub fn Sky.is_market(self, day: Int) -> Bool { day.floor_mod(@market_days) == 0 }

// A phase belongs to the one day during which the moon reaches it.
pub fn Sky.has_phase(self, day: Int, phase: Phase) -> Bool {
  // In sixteenths of a day, the time from one phase to the next is a whole number.
  between_phases = @moon_quarter_days

  // Four moons take a whole number of days, and then the phases repeat.
  dawn = day.floor_mod(@moon_quarter_days) * 16
  until_phase = (Int(phase) * between_phases - dawn).floor_mod(4 * between_phases)
  until_phase < 16
}

pub fn Sky.phase_on(self, day: Int) -> Phase? {
  Phase.all.first_where(phase => @has_phase(day, phase))
}

pub fn Sky.meets(self, need: Need, day: Int) -> Bool {
  match need {
    :moon(phase) => @has_phase(day, phase)
    :season(season) => @season_on(day) == season
    :market => @is_market(day)
  }
}

pub fn Sky.suits(self, needs: [Need], day: Int) -> Bool {
  claim result == (0 <= day < @charted_days and every need in needs { @meets(need, day) })
  claim never panics

  0 <= day < @charted_days and needs.all(need => @meets(need, day))
}

// Whether `gap` leads from `day` to the nearest charted day that meets all the needs, or is none
// because there isn't one. Of two that are equally near, it has to be the one ahead.
pub spec fn Sky.is_gap(self, needs: [Need], day: Int, gap: Int?) -> Bool {
  match gap {
    none => every other in 0..@charted_days { not @suits(needs, other) }
    some(ahead) => 0 <= day + ahead < @charted_days
      and @suits(needs, day + ahead)
      and every other in 0..@charted_days {
        if @suits(needs, other) {
          (other - day).abs() > ahead.abs() or other == day + ahead or other == day - ahead.abs()
        }
      }
  }
}

// How far it is from `day` to the nearest charted day that meets all the needs. That's negative if
// the nearest is behind.
pub fn Sky.days_to(self, needs: [Need], day: Int) -> Int? {
  require 0 <= day < @charted_days
  claim @is_gap(needs, day, result)
  claim (result == 0) == (every need in needs { @meets(need, day) })

  for distance in 0..@charted_days {
    if @suits(needs, day + distance) { return distance }
    if @suits(needs, day - distance) { return -distance }
  }

  none
}

// How far through its cycle the moon is drawn, from 0 when it's new to just under 1. On the day of
// a phase it's drawn exactly at that phase, so that it can be told from its neighbors.
pub fn Sky.moon_age(self, day: Int) -> F64 {
  if @phase_on(day) is some(phase) { return phase.age() }
  F64((day * 4 + 2).floor_mod(@moon_quarter_days)) / F64(@moon_quarter_days)
}

pub fn Phase.age(self) -> F64 { F64(Int(self)) / 4.0 }
