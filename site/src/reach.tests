import test_tabs { BrowserTab, css, open_tab }
import ./calendar { Act, Month }
import ./helpers { decree_in, open_world, pin, press_keys, tiny_world, watch }
import ./world { Festival, World }

// Every calendar that decrees lead to, found by making them all.
fn explore(start: Position) -> List<Calendar> {
  var seen = Set<List<Month>>(), waiting: List<Position> = [start], found = List<Calendar>()
  while waiting.pop() is some(position) {
    if seen.has(position.calendar.months) { continue }
    seen.add(position.calendar.months)
    found.push(position.calendar)
    for month in 0..position.calendar.months.size {
      for act in Act.all { waiting.push(position.after(Decree { act, month })) }
    }
  }

  found
}

// A festival with no needs is always kept, and has every charted day for gold.
test "the days within reach are those that making every run of decrees gets to" {
  set_time_limit(120s)
  festivals = [0, 1].map(month => Festival { feast: :wool, month, day: 3, needs: [] })
  world = World { ..tiny_world, festivals, leap_days: each(6, 12) }
  var position = Position(world.sky(), Calendar(world.custom()))
  for (act, month) in [(each(Act.shorten, Act.insert_leap), 0), (Act.lengthen, 1)] {
    position = position.after(Decree { act, month })
  }

  expect position.pin(world.occasions()[each(0..4)])
  calendars = explore(position)
  for occasion in world.occasions() {
    days = Set.of(calendars.filter_map(calendar => calendar.day_of(occasion.date)))
    expect Set.of(days_in_reach(position, occasion)) == days
  }
}

fn reach_of(tab: BrowserTab, title: Str) -> Text {
  watch(tab, title)
  expect tab.texts(css(".watched b")) == [title]
  tab.texts(css(".reach")).join("")
}

// How many gold days are bright, and how many there are.
fn gold(tab: BrowserTab) -> (Int, Int) {
  (Int(tab.count(css(".goal:not(.beyond)"))), Int(tab.count(css(".goal"))))
}

fn is_bright(tab: BrowserTab, day: Int) -> Bool {
  tab.count(css(".goal[data-day='{day}']:not(.beyond)")) == 1
}

test "with no pins, only the limits on decrees put a gold day out of reach" with test_tabs {
  tab = open_tab("/")
  expect reach_of(tab, "Night of Lanterns I") == "Within reach: +1"
  expect gold(tab) == (1, 10) and is_bright(tab, 14)
  expect reach_of(tab, "Night of Lanterns II") == "Within reach: −10 and +10"
}

// The second lanterns are then on day 54.
test "a pin narrows the reach, which counts on later months being shortened" with test_tabs {
  tab = open_tab("/")
  press_keys(tab, "wp")
  expect reach_of(tab, "Night of Lanterns I") == "Within reach: no other gold day"
  expect gold(tab) == (1, 10) and is_bright(tab, 14)
  expect reach_of(tab, "Night of Lanterns II") == "Within reach: −1 and +9"
  expect gold(tab) == (3, 10) and [53, 63, 73].all(day => is_bright(tab, day))
}

test "a missed festival before a pin has no bright day, and keeps its trail" with test_tabs {
  tab = open_tab("/")
  trail = tab.attribute(css(".trail"), "d")
  pin(tab, "Night of Lanterns II")
  expect reach_of(tab, "Night of Lanterns I") == "Within reach: no other gold day"
  expect gold(tab) == (0, 10) and tab.attribute(css(".trail"), "d") == trail
}

test "a pinned harvest leaves the stars one gold day nearby" with test_tabs {
  tab = open_world(3)
  press_keys(tab, "dw")
  pin(tab, "Barley Home I")
  expect reach_of(tab, "Counting of Stars II") == "Within reach: +4"
}

test "the day within reach may be on the other side from the nearest" with test_tabs {
  tab = open_world(40)
  expect reach_of(tab, "Crowning III") == "Within reach: +23" and gold(tab) == (1, 3)
  expect tab.is_visible("Crowning III: 22 days late")
  decree_in(tab, [(0, "s"), (2, "ww"), (3, "ww"), (4, "w"), (6, "ww"), (7, "ww")])
  for title in ["Wool Fair I", "Wool Fair II"] { pin(tab, title) }
  expect reach_of(tab, "Crowning III") == "Within reach: +15"
  pin(tab, "First Furrow III")
  expect reach_of(tab, "Crowning III") == "Within reach: no other gold day"
}
