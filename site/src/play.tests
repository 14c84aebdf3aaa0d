// Plays long games on the page, beside a plain model that knows nothing of Calendar or Verdict.
import random
import test_tabs { BrowserTab, css, wait }
import ./atlas { world_at }
import ./helpers { choose_month, open_world }
import ./spiral { Spiral }
import ./world { Festival, World }

with test_tabs

// How a month differs from the usual.
data Change { days: Int = 0, has_leap: Bool = false }

data Model {
  world: World,
  changes: List<Change>,
  past: List<List<Change>> = [],
  undone: List<List<Change>> = [],
}

fn Model.new(world: World) -> Model {
  Model { world, changes: List.filled(world.years * world.months_a_year, Change {}) }
}

fn Model.days_in(self, changes: [Change]) -> Int {
  changes.sum(it => @world.month_days + it.days + (if it.has_leap { @world.leap_days } else { 0 }))
}

fn Model.move_to(edit self, next: [Change]) {
  if next.any(it => it.days.abs() > 2) { return }
  if @days_in(next) > @world.years * @world.year_days + @world.year_days / 4 { return }
  @past.push(@changes)
  @undone.clear()
  @changes = next
}

fn Model.press(edit self, key: Str, month: Int) {
  var next = copy @changes
  match key {
    "w" => next[month].days += 1
    "s" => next[month].days -= 1
    else => next[month].has_leap = not next[month].has_leap
  }

  @move_to(next)
}

fn Model.accepts(self, key: Str, month: Int) -> Bool {
  var trial = copy self
  trial.press(key, month)
  trial.changes != @changes
}

fn Model.undo(edit self) {
  if @past.pop() is some(earlier) { @undone.push(replace(edit @changes, earlier)) }
}

fn Model.redo(edit self) {
  if @undone.pop() is some(later) { @past.push(replace(edit @changes, later)) }
}

fn Model.day_of(self, festival: Festival, year: Int) -> Int {
  @days_in(@changes[..year * @world.months_a_year + festival.month]) + festival.day - 1
}

fn Model.standing(self, festival: Festival, year: Int) -> Text {
  (sky, day) = (@world.sky(), @day_of(festival, year))
  gaps = List
    .filled_by(sky.charted_days, other => other - day)
    .filter(gap => festival.needs.all(need => sky.meets(need, day + gap)))
  nearest = gaps.min_by(gap => (gap.abs(), -gap)) else return "no day will do"
  if nearest == 0 { return "kept" }
  "{nearest.abs().with_noun("day", "days")} {if nearest > 0 { "early" } else { "late" }}"
}

fn check_months(tab: BrowserTab, model: Model) {
  coil = Spiral(model.world.sky())
  for index, change in model.changes {
    start = F64(model.days_in(model.changes[..index]))
    end = start + F64(model.world.month_days + change.days)
    expect tab.attribute(css("{month_tile(index)} .tile"), "d")
      == coil.band(start + 0.07, end - 0.07, 0.05, 0.51)
  }

  expect tab.count(css(".leap")) == model.changes.count(it => it.has_leap)
  decrees = model.changes.sum(it => it.days.abs()) + model.changes.count(it => it.has_leap)
  expect tab.texts(css(".tally strong"))[1] == decrees.with_noun("decree", "decrees")
}

fn check_festivals(tab: BrowserTab, model: Model) {
  coil = Spiral(model.world.sky())
  var standings = List<Text>()
  for festival in model.world.festivals {
    for year, numeral in ["I", "II", "III", "IV"][..model.world.years] {
      if (festival.only_year else year) != year { continue }
      (standing, dawn) = (model.standing(festival, year), F64(model.day_of(festival, year)))
      marker = ".marker[aria-label='{festival.feast.title} {numeral}']"
      expect tab.attribute(css("{marker} .frame"), "d") == coil.band(dawn, dawn + 1.0, 0.53, 0.93)
      expect (tab.count(css("{marker}.kept")) == 1) == (standing == "kept")
      standings.push("{numeral} {standing}")
    }
  }

  kept = standings.filter(it => it.ends_with("kept"))
  expect tab.texts(css(".standing")) == standings and tab.texts(css(".kept .standing")) == kept
  expect tab.texts(css(".tally strong"))[0] == "{kept.size} of {standings.size}"
  expect tab.is_visible("Receive your tablet") == (kept == standings)
}

fn month_tile(index: Int) -> Text { ".month:has(#month-{index})" }

fn check_page(tab: BrowserTab, model: Model) {
  wait(2s)
  check_months(tab, model)
  check_festivals(tab, model)
}

test "the page agrees with the model through a game of random moves" {
  set_time_limit(240s)
  number = each(1, 5, 6, 20)
  tab = open_world(number)
  tab.set_frame_rate(2)
  var model = Model(world_at(number)), rng = random.new(number)
  for turn in 0..40 {
    match rng.below(6) {
      _ if turn == 20 => {
        tab.reload()
        (model.past, model.undone) = ([], [])
      }
      _ if turn == 32 => {
        tab.click("Start over")
        model.move_to(Model(model.world).changes)
      }
      0 => {
        tab.press("ctrl+z")
        model.undo()
      }
      1 => {
        tab.press("ctrl+shift+z")
        model.redo()
      }
      else => {
        (month, key) = (rng.below(model.changes.size), ["w", "s", "e"][rng.below(3)])
        tab.click(css("{month_tile(month)} .tile"))
        for _ in 0..=rng.below(3) {
          tab.press(key)
          model.press(key, month)
        }
      }
    }

    check_page(tab, model)
  }
}

// Two leap months leave the first world five days of sky, so lengthening runs out of that too.
test "the desk says to try an earlier month exactly when one would accept the same decree" {
  set_time_limit(120s)
  (key, months) = (each("w", "s"), each([0, 1, 3, 2, 1, 3], [7, 6, 5, 7, 0, 1]))
  tab = open_world(1)
  tab.set_frame_rate(2)
  var model = Model(world_at(1))
  for month in [2, 4] {
    choose_month(tab, month)
    tab.press("e")
    model.press("e", month)
  }

  for month in months {
    choose_month(tab, month)
    for _ in 0..3 {
      has_room = List.filled_by(month, earlier => model.accepts(key, earlier)).has(true)
      is_advised = has_room and not model.accepts(key, month)
      tab.press(key)
      model.press(key, month)
      expect tab.has_text(css(".news"), "Try an earlier one.") == is_advised
    }
  }
}

test "doing just what the hints say finishes a large world, with three seals" {
  set_time_limit(240s)
  (number, fewest) = each((6, 9), (34, 16))
  tab = open_world(number)
  tab.set_frame_rate(2)
  var model = Model(world_at(number))
  titles = List.filled_by(model.changes.size, index => tab.name_of(css(month_tile(index))))
  for _ in 0..fewest {
    tab.click("Hint")
    hint = tab.texts(css(".news")).join("")
    month =
      titles.find_where(title => hint.ends_with(" {title}.")) else panic("the hint names no month")
    key = if hint.contains("lengthen") { "w" } else if hint.contains("shorten") { "s" } else { "e" }
    expect key != "e" or hint.contains("put a leap month after")
    tab.press(key)
    model.press(key, month)
    check_page(tab, model)
  }

  tab.click("Hint")
  expect tab.is_visible("The astronomer wouldn’t change a thing.")
  tab.click("Receive your tablet")
  expect tab.count(css(".stamp")) == 3 and tab.has_text(css(".praise"), "No keeper could")
  var lengths = List<Int?>()
  for change in model.changes {
    lengths.push(model.world.month_days + change.days)
    if change.has_leap { lengths.push(model.world.leap_days) }
  }

  expect tab.texts(css(".entry")).map(entry => entry.cut(' ').1?.to_int()) == lengths
}
