// How the page names months, dates and distances.
import ./calendar { Refusal }
import ./world { World }

const four_months: List<Text> = ["Thaw", "Reed", "Sheaf", "Frost"]
const five_months: List<Text> = ["Thaw", "Reed", "Blaze", "Sheaf", "Frost"]
const numerals: List<Text> = ["I", "II", "III", "IV"]

pub fn year_numeral(year: Int) -> Text { numerals[year] }

pub fn month_name(world: World, month: Int) -> Text {
  if world.months_a_year == 4 { four_months[month % 4] } else { five_months[month % 5] }
}

// A month with its year, such as "Reed II".
pub fn month_title(world: World, month: Int) -> Text {
  "{month_name(world, month)} {year_numeral(month / world.months_a_year)}"
}

pub fn signed(number: Int) -> Text {
  if number < 0 { "−{-number}" } else { "+{number}" }
}

pub table refusal_reason(refusal: Refusal) -> Str {
  :no_such_month => "There is no such month."
  :too_long      => "A month can gain only two days. Try an earlier one."
  :too_short     => "A month can lose only two days. Try an earlier one."
  :has_leap      => "A leap month already follows this one."
  :has_no_leap   => "No leap month follows this one."
  :past_the_sky  => "That would run the calendar off the end of the charted sky."
}

pub fn days(count: Int) -> Text { count.with_noun("day", "days") }

pub fn slide_report(slide: Int) -> Text {
  "Every later date slides {days(slide.abs())} {if slide > 0 { "on" } else { "back" }}."
}
