// A world is one puzzle: a sky, a custom of months that doesn't fit it, and the festivals to keep.
import ./calendar { Custom, Date, UsualLength, most_change }
import ./sky { Need, Period, Sky }

pub table Feast | title: Str {
  lanterns      | "Night of Lanterns"
  boats         | "Procession of Boats"
  stars         | "Counting of Stars"
  vigil         | "Vigil of Embers"
  drums         | "Night of Drums"
  doves         | "Loosing of Doves"
  wool          | "Wool Fair"
  fish          | "Fish Fair"
  jars          | "Potters’ Fair"
  sowing        | "First Furrow"
  high_sun      | "Feast of the Sun"
  harvest       | "Barley Home"
  hearth        | "Long Night"
  crowning      | "Crowning"
}

// A festival has the same date every year, unless it's held in just one. Its `month` counts from
// the start of the year.
pub data Festival { feast: Feast, month: Int, day: Int, needs: List<Need>, only_year: Int? = none }

pub fn Festival.is_held_in(self, year: Int) -> Bool { @only_year is none or @only_year == year }

// One festival in one year.
pub data Occasion { feast: Feast, year: Int, date: Date, needs: List<Need> }

pub data World {
  name: Text,
  story: Text,
  years: Int,
  months_a_year: Int,
  month_days: UsualLength,
  leap_days: UsualLength,
  year_days: Period,
  moon_quarter_days: Period,
  market_days: Period,
  festivals: List<Festival>,
}

// The sky is charted for one season beyond the last year, so that a calendar has room to run over.
pub fn World.sky(self) -> Sky {
  Sky {
    year_days: @year_days,
    moon_quarter_days: @moon_quarter_days,
    market_days: @market_days,
    charted_days: @years * @year_days + @year_days / 4,
  }
}

pub fn World.custom(self) -> Custom {
  // Decrees are judged by the world's own months, and may use all of the charted sky but no more.
  claim result.month_count == @years * @months_a_year
  claim result.month_days == @month_days and result.leap_days == @leap_days
  claim result.horizon() == @sky().charted_days

  month_count = @years * @months_a_year
  Custom {
    month_count: u8(month_count),
    month_days: @month_days,
    leap_days: @leap_days,
    spare_days: u16(@sky().charted_days - month_count * @month_days),
  }
}

// Whether each festival's date is in every calendar, even one whose months are as short as can be.
pub fn World.has_firm_dates(self) -> Bool {
  @festivals.all(it => 0 <= it.month < @months_a_year and 1 <= it.day <= @month_days - most_change)
}

// Whether the occasion is this festival, on its date in one of the years in which it's held.
pub spec fn World.holds(self, festival: Festival, occasion: Occasion) -> Bool {
  0 <= occasion.year < @years
    and (if festival.only_year is some(only) { occasion.year == only })
    and occasion.feast == festival.feast
    and occasion.needs == festival.needs
    and occasion.date.month == occasion.year * @months_a_year + festival.month
    and occasion.date.day == festival.day
    and not occasion.date.is_leap
}

// Lists each festival's years in turn.
pub fn World.occasions(self) -> List<Occasion> {
  // No festival misses a year in which it's held, and nothing else is listed.
  claim every festival in @festivals {
    every occasion: Occasion {
      if @holds(festival, occasion) { result.has(occasion) }
    }
  }

  claim every occasion in result {
    any festival in @festivals { @holds(festival, occasion) }
  }

  var occasions = List<Occasion>()
  for festival in @festivals {
    for year in 0..@years {
      if not festival.is_held_in(year) { continue }
      date = Date { month: year * @months_a_year + festival.month, day: festival.day }
      occasions.push(Occasion { feast: festival.feast, year, date, needs: festival.needs })
    }
  }

  occasions
}
