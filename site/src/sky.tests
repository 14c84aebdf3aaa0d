// Its moon takes 12½ days.
const sky = Sky { year_days: 42, moon_quarter_days: 50, market_days: 5, charted_days: 60 }

fn days_with(needs: [Need]) -> List<Int> {
  List.filled_by(60, day => Int(day)).filter(day => sky.suits(needs, day))
}

test "each phase falls on the day during which the moon reaches it" {
  expect days_with([:moon(:new_moon)]) == [0, 12, 25, 37, 50]
  expect days_with([:moon(:first_quarter)]) == [3, 15, 28, 40, 53]
  expect days_with([:moon(:full_moon)]) == [6, 18, 31, 43, 56]
  expect days_with([:moon(:last_quarter)]) == [9, 21, 34, 46, 59]
  expect sky.phase_on(18) == :full_moon and sky.phase_on(19) is none
}

test "the seasons share out a year that four doesn't divide" {
  expect [0, 10, 11, 20, 21, 31, 32, 41, 42].map(day => sky.season_on(day))
    == [:spring, :spring, :summer, :summer, :autumn, :autumn, :winter, :winter, :spring]
}

test "a day suits only if it meets every need" {
  expect days_with([:market, :season(:winter)]) == [35, 40]
  expect days_with([:market, :moon(:new_moon), :season(:spring)]) == [0, 50]
}

test "the nearest day may be ahead or behind, and a tie goes ahead" {
  expect [6, 4, 8, 12].map(day => sky.days_to([:moon(:full_moon)], day)) == [0, 2, -2, 6]
}

test "days that aren't charted don't count" {
  expect sky.days_to([:market], 59) == -4
  expect sky.days_to([:season(:winter)], 0) == 32
  expect sky.days_to([:market, :moon(:full_moon)], 30) is none
}

// Follows the moon from one phase to the next, and the sun and the market from day to day, without
// the remainders that the sky itself uses.
test "the sky agrees with watching it" (
  year_days: Period,
  moon_quarter_days: Period,
  market_days: Period,
) {
  watched = Sky { year_days, moon_quarter_days, market_days, charted_days: 300 }
  var phases = Set<(Int, Phase)>(), time = 0.0
  while time < 300.0 {
    for phase in Phase.all {
      _ = phases.add((time.floor().to_int_clamped(0, 999), phase))
      time += F64(moon_quarter_days) / 16.0
    }
  }

  var since_spring = 0, since_market = 0
  for day in 0..300 {
    passed = [0.25, 0.5, 0.75].count(part => F64(since_spring) >= part * F64(year_days))
    for season in Season.all {
      expect watched.meets(:season(season), day) == (Int(season) == passed)
    }

    for phase in Phase.all {
      expect watched.meets(:moon(phase), day) == phases.has((day, phase))
    }

    expect watched.meets(:market, day) == (since_market == 0)
    since_spring = if since_spring + 1 == year_days { 0 } else { since_spring + 1 }
    since_market = if since_market + 1 == market_days { 0 } else { since_market + 1 }
  }
}
