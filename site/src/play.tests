// Plays long games on the page, beside a plain model that knows nothing of Calendar or Verdict.
import random
import test_tabs { BrowserTab, css, wait }
import ./atlas { world_at }
import ./helpers { choose_month, decrees, key_for, month_tile, news, open_world, outlook, watch }
import ./spiral { Spiral }
import ./world { Festival, World }

with test_tabs

// How a month differs from the usual.
data Change { days: Int = 0, has_leap: Bool = false }

// A festival in one year, in a month that's counted from the world's first.
data Held { title: Text, festival: Festival, year: Int, month: Int }

// `pins` has the months of the pinned festivals.
data Model {
  world: World,
  changes: List<Change>,
  pins: List<Int> = [],
  past: List<(List<Change>, List<Int>)> = [],
  undone: List<(List<Change>, List<Int>)> = [],
}

fn Model.new(world: World) -> Model {
  Model { world, changes: List.filled(world.years * world.months_a_year, Change {}) }
}

fn Model.days_in(self, changes: [Change]) -> Int {
  changes.sum(it => @world.month_days + it.days + (if it.has_leap { @world.leap_days } else { 0 }))
}

fn Model.move_to(edit self, next: [Change], pins: [Int]) {
  if next.any(it => it.days.abs() > 2) { return }
  if @days_in(next) > @world.years * @world.year_days + @world.year_days / 4 { return }
  @past.push((@changes, @pins))
  @undone.clear()
  (@changes, @pins) = (next, pins)
}

fn Model.press(edit self, key: Str, month: Int) {
  if @pins.any(pinned => month < pinned) { return }
  var next = copy @changes
  match key {
    "w" => next[month].days += 1
    "s" => next[month].days -= 1
    else => next[month].has_leap = not next[month].has_leap
  }

  @move_to(next, copy @pins)
}

// Returns how many decrees it repeals, which is none if it's refused.
fn Model.clear(edit self, first: Int) -> Int {
  var next = copy @changes, repealed = 0
  for month in first..next.size {
    if next[month] == Change {} { continue }
    if @pins.any(pinned => month < pinned) { return 0 }
    repealed += next[month].days.abs() + (if next[month].has_leap { 1 } else { 0 })
    next[month] = Change {}
  }

  if repealed > 0 { @move_to(next, copy @pins) }
  if @changes == next { repealed } else { 0 }
}

fn Model.accepts(self, key: Str, month: Int) -> Bool {
  var trial = copy self
  trial.press(key, month)
  trial.changes != @changes
}

fn Model.undo(edit self) {
  earlier = @past.pop() else return
  @undone.push((@changes, @pins))
  (@changes, @pins) = earlier
}

fn Model.redo(edit self) {
  later = @undone.pop() else return
  @past.push((@changes, @pins))
  (@changes, @pins) = later
}

fn Model.day_of(self, festival: Festival, year: Int) -> Int {
  @days_in(@changes[..year * @world.months_a_year + festival.month]) + festival.day - 1
}

fn Model.standing(self, festival: Festival, year: Int) -> Text {
  (sky, day) = (@world.sky(), @day_of(festival, year))
  gaps = List
    .filled_by(sky.charted_days, other => other - day)
    .filter(gap => festival.needs.all(need => sky.meets(need, day + gap)))
  nearest = gaps.min_by(gap => (gap.abs(), -gap)) else return "no day will do"
  if nearest == 0 { return "kept" }
  "{nearest.abs().with_noun("day", "days")} {if nearest > 0 { "early" } else { "late" }}"
}

// In the order of their months.
fn Model.all_held(self) -> List<Held> {
  var held = List<Held>()
  for year, numeral in ["I", "II", "III", "IV"][..@world.years] {
    for festival in @world.festivals {
      if (festival.only_year else year) != year { continue }
      month = year * @world.months_a_year + festival.month
      held.push(Held { title: "{festival.feast.title} {numeral}", festival, year, month })
    }
  }

  held.sorted_by(it => it.month)
}

fn Model.pinned(self) -> List<Held> { @all_held().filter(it => @pins.has(it.month)) }

fn Model.toggle_pin(edit self, held: Held) {
  if @standing(held.festival, held.year) != "kept" { return }
  others = @pins.filter(month => month != held.month)
  @move_to(copy @changes, if @pins.has(held.month) { others } else { others + [held.month] })
}

// The fewest decrees of any calendar that leaves the first `fixed` months alone, and puts each
// festival on a day that it allows. This goes back from the sky's end, where the search goes on.
fn Model.fewest(self, fixed: Int, allows: fn(Held, Int) -> Bool) -> Int? {
  held = @all_held()
  every_change = List.filled_by(10, code => Change { days: code % 5 - 2, has_leap: code >= 5 })
  var costs: List<Int?> = List.filled(@world.sky().charted_days + 1, some(0))
  for month in reverse 0..@changes.size {
    choices: List<Change> = if month < fixed { [@changes[month]] } else { every_change }
    due = held.filter(it => it.month == month)
    costs = List.filled_by(costs.size, start => {
      if not due.all(it => allows(it, start + it.festival.day - 1)) { return none }
      choices
        .filter_map(change => {
          rest = try try costs.get(start + @days_in([change]))
          rest + change.days.abs() + (if change.has_leap { 1 } else { 0 })
        })
        .min()
    })
  }

  costs[0]
}

fn Model.is_gold(self, held: Held, day: Int) -> Bool {
  held.festival.needs.all(need => @world.sky().meets(need, day))
}

fn Model.fewest_to_finish(self, fixed: Int) -> Int? {
  @fewest(fixed, (held, day) => @is_gold(held, day))
}

fn Model.outlook(self) -> Text {
  fixed = @pins.max() else return ""
  if @fewest_to_finish(fixed) is some(count) { return "With these pins it can be done in {count}." }
  culprit = @pinned().first_where(it => @fewest_to_finish(it.month) is none) else panic("no pin")
  "Dead end from {culprit.title} on."
}

fn Model.bright_days(self, watched: Held) -> List<Int> {
  List.filled_by(@world.sky().charted_days, day => Int(day)).filter(gold => {
    @is_gold(watched, gold)
      and @fewest(@pins.max() else 0, (held, day) => held.month != watched.month or day == gold)
        is not none
  })
}

fn check_pins(tab: BrowserTab, model: Model, watched: Held) {
  expect outlook(tab) == model.outlook()
  expect tab.count(css(".fixed")) == (model.pins.max() else 0)
  expect tab.count(css(".pinned")) == model.pins.size
  (bright, own) = (model.bright_days(watched), model.day_of(watched.festival, watched.year))
  expect tab.count(css(".goal:not(.beyond)")) == bright.size
  expect bright.all(day => tab.count(css(".goal[data-day='{day}']:not(.beyond)")) == 1)
  expect tab.texts(css(".reach")) == [
    match (bright.last_where(it => it < own), bright.first_where(it => it > own)) {
      (some(before), some(after)) => "Within reach: −{own - before} and +{after - own}"
      (some(before), none) => "Within reach: −{own - before}"
      (none, some(after)) => "Within reach: +{after - own}"
      (none, none) => "Within reach: no other gold day"
    },
  ]
}

fn check_months(tab: BrowserTab, model: Model) {
  coil = Spiral(model.world.sky())
  for index, change in model.changes {
    start = F64(model.days_in(model.changes[..index]))
    end = start + F64(model.world.month_days + change.days)
    expect tab.attribute(css("{month_tile(index)} .tile"), "d")
      == coil.band(start + 0.07, end - 0.07, 0.05, 0.51)
  }

  expect tab.count(css(".leap")) == model.changes.count(it => it.has_leap)
  count = model.changes.sum(it => it.days.abs()) + model.changes.count(it => it.has_leap)
  expect decrees(tab) == count.with_noun("decree", "decrees")
}

fn check_festivals(tab: BrowserTab, model: Model) {
  coil = Spiral(model.world.sky())
  var standings = List<Text>()
  for festival in model.world.festivals {
    for year, numeral in ["I", "II", "III", "IV"][..model.world.years] {
      if (festival.only_year else year) != year { continue }
      (standing, dawn) = (model.standing(festival, year), F64(model.day_of(festival, year)))
      is_pinned = model.pins.has(year * model.world.months_a_year + festival.month)
      note = if is_pinned { ", pinned" } else { "" }
      marker = ".marker[aria-label='{festival.feast.title} {numeral}{note}']"
      expect standing == "kept" or not is_pinned
      expect tab.attribute(css("{marker} .frame"), "d") == coil.band(dawn, dawn + 1.0, 0.53, 0.93)
      expect (tab.count(css("{marker}.kept")) == 1) == (standing == "kept")
      standings.push("{numeral} {standing}")
    }
  }

  kept = standings.filter(it => it.ends_with("kept"))
  expect tab.texts(css(".standing")) == standings and tab.texts(css(".kept .standing")) == kept
  expect tab.texts(css(".tally strong"))[0] == "{kept.size} of {standings.size}"
  expect tab.is_visible("Receive your tablet") == (kept == standings)
}

fn check_page(tab: BrowserTab, model: Model) {
  wait(2s)
  check_months(tab, model)
  check_festivals(tab, model)
}

test "the page agrees with the model through a game of random moves" {
  set_time_limit(240s)
  number = each(1, 5, 6, 20)
  tab = open_world(number)
  tab.set_frame_rate(2)
  var model = Model(world_at(number)), rng = random.new(number)
  for turn in 0..40 {
    match rng.below(6) {
      _ if turn == 20 => {
        tab.reload()
        (model.past, model.undone) = ([], [])
      }
      _ if turn == 32 => {
        tab.click("Start over")
        model.move_to(Model(model.world).changes, [])
      }
      0 => {
        tab.press("ctrl+z")
        model.undo()
      }
      1 => {
        tab.press("ctrl+shift+z")
        model.redo()
      }
      else => {
        (month, key) = (rng.below(model.changes.size), ["w", "s", "e"][rng.below(3)])
        tab.click(css("{month_tile(month)} .tile"))
        for _ in 0..=rng.below(3) {
          tab.press(key)
          model.press(key, month)
        }
      }
    }

    check_page(tab, model)
  }
}

// Two leap months leave the first world five days of sky, so lengthening runs out of that too.
test "the desk says to try an earlier month exactly when one would accept the same decree" {
  set_time_limit(120s)
  (key, months) = (each("w", "s"), each([0, 1, 3, 2, 1, 3], [7, 6, 5, 7, 0, 1]))
  tab = open_world(1)
  tab.set_frame_rate(2)
  var model = Model(world_at(1))
  for month in [2, 4] {
    choose_month(tab, month)
    tab.press("e")
    model.press("e", month)
  }

  for month in months {
    choose_month(tab, month)
    for _ in 0..3 {
      has_room = List.filled_by(month, earlier => model.accepts(key, earlier)).has(true)
      is_advised = has_room and not model.accepts(key, month)
      tab.press(key)
      model.press(key, month)
      expect tab.has_text(css(".news"), "Try an earlier one.") == is_advised
    }
  }
}

fn month_named(tab: BrowserTab, model: Model, hint: Str) -> Int {
  titles = List.filled_by(model.changes.size, index => tab.name_of(css(month_tile(index))))
  titles.find_where(title => hint.ends_with(" {title}.")) else panic("the hint names no month")
}

test "doing just what the hints say finishes a large world, with three seals" {
  set_time_limit(240s)
  (number, fewest) = each((6, 9), (34, 16))
  tab = open_world(number)
  tab.set_frame_rate(2)
  var model = Model(world_at(number))
  for _ in 0..fewest {
    tab.click("Hint")
    hint = news(tab)
    (month, key) = (month_named(tab, model, hint), key_for(hint))
    expect key != "e" or hint.contains("put a leap month after")
    tab.press(key)
    model.press(key, month)
    check_page(tab, model)
  }

  tab.click("Hint")
  expect tab.is_visible("The astronomer wouldn’t change a thing.")
  tab.click("Receive your tablet")
  expect tab.count(css(".stamp")) == 3 and tab.has_text(css(".praise"), "No keeper could")
  var lengths = List<Int?>()
  for change in model.changes {
    lengths.push(model.world.month_days + change.days)
    if change.has_leap { lengths.push(model.world.leap_days) }
  }

  expect tab.texts(css(".entry")).map(entry => entry.cut(' ').1?.to_int()) == lengths
}

// Does what the hint says, and returns false if it says to do nothing.
fn follow_hint(tab: BrowserTab, edit model: Model) -> Bool {
  tab.click("Hint")
  hint = news(tab)
  if model.pinned().last() is some(latest)
      and model.fewest_to_finish(latest.month) != model.fewest_to_finish(0) {
    expect hint == "The astronomer would unpin {latest.title}."
    tab.press("p")
    model.toggle_pin(copy latest)
    return true
  }

  if hint == "The astronomer wouldn’t change a thing." { return false }
  (month, key) = (month_named(tab, model, hint), key_for(hint))
  expect model.accepts(key, month)
  tab.press(key)
  model.press(key, month)
  true
}

// Hints are mixed in, since random decrees alone would make nearly every pin a dead end.
test "the page agrees with the model through a game with pins, which hints then finish" {
  set_time_limit(240s)
  number = each(1, 3, 5, 41)
  tab = open_world(number)
  tab.set_frame_rate(2)
  var model = Model(world_at(number)), rng = random.new(number)
  held = model.all_held()
  for _ in 0..30 {
    match rng.below(8) {
      0 => {
        tab.press("ctrl+z")
        model.undo()
      }
      1 | 2 => for _ in 0..3 { _ = follow_hint(tab, edit model) }
      3 | 4 => {
        (month, key) = (rng.below(model.changes.size), ["w", "s", "e"][rng.below(3)])
        choose_month(tab, month)
        tab.press(key)
        model.press(key, month)
        if model.pinned().first_where(it => month < it.month) is some(moved) {
          expect news(tab) == "That would move {moved.title}, which is pinned."
        }
      }
      else => {
        chosen = held[rng.below(held.size)]
        watch(tab, chosen.title)
        tab.press("p")
        model.toggle_pin(chosen)
      }
    }

    watched = held[rng.below(held.size)]
    watch(tab, watched.title)
    check_page(tab, model)
    check_pins(tab, model, watched)
  }

  for _ in 0..60 {
    if not follow_hint(tab, edit model) { break }
  }

  check_page(tab, model)
  tab.click("Receive your tablet")
  expect tab.count(css(".stamp")) == 3
}

// Clears from this month, and then undoes and redoes that. Returns false if nothing was repealed.
fn check_clearing(tab: BrowserTab, edit model: Model, month: Int) -> Bool {
  choose_month(tab, month)
  has_decrees = model.changes[month..].any(it => it != Change {})
  expect tab.is_enabled("Clear from here") == has_decrees
  before = news(tab)
  tab.press("c")
  repealed = model.clear(month)
  check_page(tab, model)
  if repealed == 0 {
    expect if has_decrees { news(tab).starts_with("That would") } else { news(tab) == before }
    return false
  }

  count = if repealed == 1 { "1 decree is" } else { "{repealed} decrees are" }
  expect news(tab).starts_with("{count} repealed, from {tab.name_of(css(month_tile(month)))} on.")
  tab.press("ctrl+z")
  model.undo()
  check_page(tab, model)
  tab.press("ctrl+shift+z")
  model.redo()
  check_page(tab, model)
  true
}

test "the page agrees with the model when it's cleared, among random decrees and pins" {
  set_time_limit(240s)
  number = each(1, 3, 6)
  tab = open_world(number)
  tab.set_frame_rate(2)
  var model = Model(world_at(number)), rng = random.new(number), cleared = List<Bool>()
  for _ in 0..12 {
    for _ in 0..4 {
      (month, key) = (rng.below(model.changes.size), ["w", "s", "e"][rng.below(3)])
      choose_month(tab, month)
      tab.press(key)
      model.press(key, month)
    }

    kept = model.all_held().filter(it => model.standing(it.festival, it.year) == "kept")
    if not kept.is_empty() and rng.below(2) == 0 {
      // There's one pin at most, so that some months stay free.
      toggled = model.pinned().first() else kept[rng.below(kept.size)]
      watch(tab, toggled.title)
      tab.press("p")
      model.toggle_pin(toggled)
    }

    cleared.push(check_clearing(tab, edit model, rng.below(model.changes.size)))
  }

  expect cleared.has(true) and cleared.has(false)
}
