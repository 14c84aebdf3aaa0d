// What the tests share: calendars, then the browser's save, what the page shows, and moves.
import json
import test_tabs { BrowserTab, css, open_blank_tab }
import ./astronomer { advice }
import ./calendar { Act, Calendar, Decree }
import ./progress { Progress }
import ./world { Festival, World }

// Its full moons are on days 5, 16, 27 and 38, its markets on every fourth day, and its autumns are
// days 12 to 17 and 36 to 41.
pub const tiny_world = World {
  name: "Tiny",
  story: "",
  years: 2,
  months_a_year: 2,
  month_days: 10,
  leap_days: 6,
  year_days: 24,
  moon_quarter_days: 44,
  market_days: 4,
  festivals: [
    Festival { feast: :lanterns, month: 0, day: 6, needs: [:moon(:full_moon)] },
    Festival { feast: :wool, month: 1, day: 4, needs: [:market, :season(:autumn)], only_year: 1 },
  ],
}

pub fn decreed(world: World, decrees: [(Act, Int)]) -> Calendar {
  var calendar = Calendar(world.custom())
  for (act, month) in decrees {
    if not calendar.enact(Decree { act, month }) { panic("the decree was refused") }
  }

  calendar
}

// The finish that the astronomer's advice leads to, which has the world's fewest decrees.
pub fn advised_finish(world: World) -> Calendar {
  var calendar = Calendar(world.custom())
  while advice(world, calendar) is some(decree) { calendar = calendar.after(decree) }
  calendar
}

pub fn saved_text(tab: BrowserTab) -> Text? { tab.stored(:local, "progress") }

// The text of a damaged save that has been set aside.
pub fn unread_text(tab: BrowserTab) -> Text? { tab.stored(:local, "progress.unread") }

pub fn saved_progress(tab: BrowserTab) -> Progress {
  json.decode<Progress>(saved_text(tab) else panic("nothing is saved"))
}

// The text of the save with a change made to it. The save itself stays as it is.
pub fn altered_save(tab: BrowserTab, from: Str, to: Str) -> Text {
  (saved_text(tab) else panic("nothing is saved")).replace(from, to)
}

// Replaces the save, as another tab would.
pub fn put_save(tab: BrowserTab, text: Str?, is_heard: Bool = true) {
  tab.store(:local, "progress", text, is_heard: is_heard)
}

pub fn open_save(text: Str) -> BrowserTab {
  tab = open_blank_tab()
  put_save(tab, text)
  tab.visit("/")
  tab
}

pub fn open_world(number: Int) -> BrowserTab { open_save(`{"last_world":` + "{number}}") }

// The chosen month and its length, as the desk gives them.
pub fn heading(tab: BrowserTab) -> Text { tab.texts(css(".desk h3")).join("") }

pub fn news(tab: BrowserTab) -> Text { tab.texts(css(".news")).join("") }

pub fn decrees(tab: BrowserTab) -> Text { tab.texts(css(".tally strong"))[1] }

// The line about pins, or "" if there's none.
pub fn outlook(tab: BrowserTab) -> Text { tab.texts(css(".outlook")).join("") }

// The seals that the list of worlds shows for each of these.
pub fn seals_of(tab: BrowserTab, numbers: [Int]) -> List<Int> {
  tab.click("Worlds")
  seals = numbers.map(number => Int(tab.count(css("[data-world='{number}'] .earned"))))
  tab.click("Close")
  seals
}

pub fn travel(tab: BrowserTab, number: Int) {
  tab.click("Worlds")
  tab.click(css("[data-world='{number}']"))
}

pub fn month_tile(index: Int) -> Text { ".month:has(#month-{index})" }

pub fn choose_month(tab: BrowserTab, index: Int) { tab.press_in(css(month_tile(index)), "enter") }

// Presses each letter's key in turn. A and D choose the month, W lengthens it, S shortens it and E
// is for its leap month. So "wds" finishes World 1.
pub fn press_keys(tab: BrowserTab, keys: Str) {
  for key in keys.chars { tab.press("{key}") }
}

// Presses each key in the month that comes with it.
pub fn decree_in(tab: BrowserTab, steps: [(Int, Str)]) {
  for (month, keys) in steps {
    choose_month(tab, month)
    press_keys(tab, keys)
  }
}

// Lengthens Thaw I, puts a leap month after Reed II, and shortens Reed I.
pub fn finish_in_three(tab: BrowserTab) { press_keys(tab, "wdddddeaaaas") }

// The key for the decree that a hint names.
pub fn key_for(hint: Str) -> Text {
  if hint.contains("lengthen") { "w" } else if hint.contains("shorten") { "s" } else { "e" }
}

// Picks a festival by its card, whatever its standing.
pub fn watch(tab: BrowserTab, title: Str) { tab.click(css(".year[aria-label^='{title}:']")) }

// Picks a festival, and reads whether the desk offers to unpin it.
pub fn is_pinned(tab: BrowserTab, title: Str) -> Bool {
  watch(tab, title)
  expect tab.is_visible("Pin") != tab.is_visible("Unpin")
  tab.is_visible("Unpin")
}

pub fn pin(tab: BrowserTab, title: Str) {
  watch(tab, title)
  tab.click("Pin")
}
