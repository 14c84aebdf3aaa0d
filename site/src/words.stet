// The desk's news, and how the page names months, dates and distances.
import ./astronomer { Hint, Outlook }
import ./calendar { Calendar, Decree, Refusal }
import ./pins { Obstacle, Position }
import ./reach { nearest_each_side }
import ./sky { Need }
import ./verdict { Verdict }
import ./world { Occasion, World }

const four_months: List<Text> = ["Thaw", "Reed", "Sheaf", "Frost"]
const five_months: List<Text> = ["Thaw", "Reed", "Blaze", "Sheaf", "Frost"]
const numerals: List<Text> = ["I", "II", "III", "IV"]

// What the desk says when there are no particulars to give.
pub const greeting = "Pick a month on the spiral and change it. Every festival after it will slide."
pub const damaged_save = "Some of your saved progress couldn’t be read."
pub const stale_move = "Another tab has changed this calendar, so your move wasn’t made."
pub const not_kept = "Only a kept festival can be pinned."
pub const undone = "Undone."
pub const redone = "Done again."
pub const started_over = "Every decree is repealed."
pub const best_restored = "Your best calendar is restored."

pub fn year_numeral(year: Int) -> Text { numerals[year] }

pub fn month_name(world: World, month: Int) -> Text {
  if world.months_a_year == 4 { four_months[month % 4] } else { five_months[month % 5] }
}

// A month with its year, such as "Reed II".
pub fn month_title(world: World, month: Int) -> Text {
  "{month_name(world, month)} {year_numeral(month / world.months_a_year)}"
}

pub fn signed(number: Int) -> Text {
  if number < 0 { "−{-number}" } else { "+{number}" }
}

table refusal_reason(refusal: Refusal) -> Str {
  :no_such_month => "There is no such month."
  :too_long      => "A month can gain only two days."
  :too_short     => "A month can lose only two days."
  :has_leap      => "A leap month already follows this one."
  :has_no_leap   => "No leap month follows this one."
  :past_the_sky  => "That would run the calendar off the end of the charted sky."
}

pub fn refusal_report(position: Position, decree: Decree, obstacle: Obstacle) -> Text {
  match obstacle {
    :pin(occasion) => pin_refusal("move", occasion)
    :limit(refusal) => {
      has_advice = refusal is :too_long | :too_short and position.accepts_earlier(decree)
      refusal_reason(refusal) + (if has_advice { " Try an earlier one." } else { "" })
    }
  }
}

pub fn clearing_refusal(calendar: Calendar, first: Int, obstacle: Obstacle) -> Text {
  match obstacle {
    :pin(occasion) => {
      // Decrees that cancel out don't move the festival, but its pin has fixed their months.
      cancel_out = calendar.decrees_cancel_out(first, occasion.date.month)
      pin_refusal(if cancel_out { "change the months before" } else { "move" }, occasion)
    }
    :limit(refusal) => refusal_reason(refusal)
  }
}

fn pin_refusal(deed: Str, occasion: Occasion) -> Text {
  "That would {deed} {occasion_title(occasion)}, which is pinned."
}

pub fn days(count: Int) -> Text { count.with_noun("day", "days") }

pub fn quarters(count: Int) -> Text {
  fractions: List<Text> = ["", "¼", "½", "¾"]
  "{count / 4}{fractions[count % 4]}"
}

pub fn decrees(count: Int) -> Text { count.with_noun("decree", "decrees") }

pub fn slide_report(slide: Int) -> Text {
  "Every later date slides {days(slide.abs())} {if slide > 0 { "on" } else { "back" }}."
}

pub fn clearing_report(world: World, first: Int, count: Int) -> Text {
  "{count.with_noun("decree is", "decrees are")} repealed, from {month_title(world, first)} on."
}

pub fn pin_report(occasion: Occasion, is_pinned: Bool) -> Text {
  "{occasion_title(occasion)} is {if is_pinned { "pinned" } else { "unpinned" }}."
}

// Follows the news of a move that replaces the calendar, and so pulls any pins that it had.
pub fn pins_pulled(pins: [Occasion]) -> Str {
  if pins.is_empty() { "" } else { " Every pin is pulled." }
}

pub fn counsel(world: World, hint: Hint?) -> Text {
  match hint {
    some(:proclaim(decree)) => "The astronomer would {decree_phrase(world, decree)}."
    some(:unpin(occasion)) => "The astronomer would unpin {occasion_title(occasion)}."
    none => "The astronomer wouldn’t change a thing."
  }
}

fn decree_phrase(world: World, decree: Decree) -> Text {
  month = month_title(world, decree.month)
  match decree.act {
    :lengthen => "lengthen {month}"
    :shorten => "shorten {month}"
    :insert_leap => "put a leap month after {month}"
    :strike_leap => "strike the leap month after {month}"
  }
}

pub fn reach_report(reach: [Int], own: Int) -> Text {
  (before, after) = nearest_each_side(reach, own)
  gaps = [before, after].filter_map(day => day.map(it => signed(it - own)))
  "Within reach: {if gaps.is_empty() { "no other gold day" } else { gaps.join(" and ") }}"
}

pub fn outlook_report(outlook: Outlook) -> Text {
  match outlook {
    :finish_in(count) => "With these pins it can be done in {count}."
    :dead_end(occasion) => "Dead end from {occasion_title(occasion)} on."
  }
}

pub fn ordinal(number: Int) -> Text {
  suffix = match number % 10 {
    _ if number / 10 == 1 => "th"
    1 => "st"
    2 => "nd"
    3 => "rd"
    else => "th"
  }

  "{number}{suffix}"
}

pub fn occasion_title(occasion: Occasion) -> Text {
  "{occasion.feast.title} {year_numeral(occasion.year)}"
}

// The end of a festival's name for a screen reader.
pub fn pin_note(is_pinned: Bool) -> Str {
  if is_pinned { ", pinned" } else { "" }
}

pub fn need_name(need: Need) -> Text {
  match need {
    :moon(phase) => phase.label
    :season(season) => season.name
    :market => "market day"
  }
}

// A festival is early when the day that it needs is still ahead.
pub fn how_far_off(gap: Int?) -> Text {
  match gap {
    none => "no day will do"
    some(0) => "kept"
    some(ahead) if ahead > 0 => "{days(ahead)} early"
    some(behind) => "{days(-behind)} late"
  }
}

// The same in a character or three: the days to add before the festival, or to take away.
pub fn gap_mark(gap: Int?) -> Text {
  match gap {
    none => "×"
    some(0) => "✓"
    some(wanted) => signed(wanted)
  }
}

// Names the festivals that a move has won and lost.
pub fn outcome(before: [Verdict], after: [Verdict]) -> Text {
  if after.all(verdict => verdict.is_kept()) { return " Every festival is kept!" }
  mention("Kept", newly_kept(before, after)) + mention("Lost", newly_kept(after, before))
}

fn newly_kept(before: [Verdict], after: [Verdict]) -> List<Text> {
  var titles = List<Text>()
  for index, verdict in after {
    if verdict.is_kept() and not before[index].is_kept() {
      titles.push(occasion_title(verdict.occasion))
    }
  }

  titles
}

fn mention(heading: Str, titles: [Text]) -> Text {
  match titles.size {
    0 => ""
    1 | 2 => " {heading}: {titles.join(" and ")}."
    else => " {heading}: {titles.size} festivals."
  }
}

expect [1, 2, 3, 4, 11, 12, 21].map(ordinal) == ["1st", "2nd", "3rd", "4th", "11th", "12th", "21st"]
expect mention("Lost", ["a", "b"]) == " Lost: a and b."
expect mention("Lost", ["a", "b", "c"]) == " Lost: 3 festivals."
