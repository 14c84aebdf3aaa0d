// Clear from here, as the keeper meets it on the page.
import test_tabs { BrowserTab, css, open_tab }
import ./helpers {
  choose_month, decree_in, decrees, heading, news, open_world, pin, press_keys, saved_text,
  seals_of, watch,
}

with test_tabs

const clear = "Clear from here"

fn clear_from(tab: BrowserTab, month: Int) {
  choose_month(tab, month)
  tab.click(clear)
}

test "with nothing to repeal, the button is disabled and the key does nothing" {
  tab = open_tab("/")
  before = news(tab)
  expect tab.is_disabled(clear)
  tab.press("c")
  expect news(tab) == before and tab.is_disabled("Undo") and saved_text(tab) is none

  // An earlier month's decree doesn't count, and what could be redone still can be.
  press_keys(tab, "wdw")
  tab.click("Undo")
  tab.press("c")
  expect tab.is_disabled(clear) and news(tab).starts_with("Undone.") and tab.is_enabled("Redo")
}

test "clearing keeps the earlier months, and is one move that's saved" {
  tab = open_tab("/")
  decree_in(tab, [(0, "w"), (1, "ww"), (2, "e"), (4, "s")])
  months = tab.texts(css(".month text"))
  expect decrees(tab) == "5 decrees"
  clear_from(tab, 1)
  expect news(tab) == "4 decrees are repealed, from Reed I on." and decrees(tab) == "1 decree"
  expect tab.texts(css(".standing")) == ["I kept", "II 1 day late"]
  expect heading(tab) == "Reed I 10 days"
  tab.click("Undo")
  expect decrees(tab) == "5 decrees" and tab.is_visible("Night of Lanterns II: 1 day early")
  expect tab.texts(css(".month text")) == months
  tab.click("Redo")
  expect decrees(tab) == "1 decree"
  tab.reload()
  expect decrees(tab) == "1 decree"
}

test "a leap month just ahead of the chosen month stays" {
  tab = open_tab("/")
  press_keys(tab, "edec")
  expect news(tab) == "1 decree is repealed, from Reed I on." and heading(tab) == "Reed I 10 days"
  expect tab.is_visible("Night of Lanterns II: 3 days early") and tab.is_disabled(clear)
  choose_month(tab, 0)
  expect heading(tab) == "Thaw I 10 days, then a leap month" and tab.is_enabled(clear)
}

test "decrees that cancel out are repealed, and counted" {
  tab = open_tab("/")
  decree_in(tab, [(2, "w"), (3, "s")])
  clear_from(tab, 2)
  expect news(tab) == "2 decrees are repealed, from Sheaf I on." and decrees(tab) == "0 decrees"
  expect heading(tab) == "Sheaf I 10 days"
  tab.click("Later month")
  expect heading(tab) == "Frost I 10 days"
}

test "a finish that clearing leads to earns its seals" {
  tab = open_tab("/")
  decree_in(tab, [(7, "ss"), (5, "s"), (0, "w"), (1, "s")])
  expect decrees(tab) == "5 decrees" and seals_of(tab, [1]) == [1]
  clear_from(tab, 2)
  expect news(tab) == "3 decrees are repealed, from Sheaf I on. Every festival is kept!"
  expect decrees(tab) == "2 decrees" and seals_of(tab, [1]) == [3]
  clear_from(tab, 1)
  expect news(tab) == "1 decree is repealed, from Reed I on. Lost: Night of Lanterns II."
  tab.click("Best calendar")
  expect decrees(tab) == "2 decrees"
}

test "clearing works after a reload, and leaves the same festival watched" {
  tab = open_world(40)
  decree_in(tab, [(0, "s"), (2, "ww"), (3, "ww"), (4, "w"), (6, "ww"), (7, "ww")])
  expect decrees(tab) == "10 decrees"
  tab.reload()
  watch(tab, "Crowning III")
  clear_from(tab, 4)
  expect news(tab)
    == "5 decrees are repealed, from Thaw II on. Lost: First Furrow III and Wool Fair II."
  expect decrees(tab) == "5 decrees" and tab.texts(css(".watched b")) == ["Crowning III"]
  expect tab.is_visible("Crowning III: 20 days early")
}

// Clearing from this month says just this, saves nothing, and isn't a step to undo.
fn check_refused(tab: BrowserTab, month: Int, reason: Str) {
  tab.reload()
  saved = saved_text(tab)
  clear_from(tab, month)
  expect news(tab) == reason
  expect saved_text(tab) == saved and tab.is_disabled("Undo")
}

test "clearing stops at a pin, and leaves it in when it repeals only free decrees" {
  tab = open_tab("/")
  decree_in(tab, [(0, "w"), (1, "s"), (5, "e")])
  for title in ["Night of Lanterns II", "Night of Lanterns I"] { pin(tab, title) }
  check_refused(tab, 0, "That would move Night of Lanterns I, which is pinned.")
  check_refused(tab, 1, "That would move Night of Lanterns II, which is pinned.")
  clear_from(tab, 2)
  expect news(tab) == "1 decree is repealed, from Sheaf I on. Every festival is kept!"
  expect decrees(tab) == "2 decrees" and tab.count(css(".year.pinned")) == 2
}

test "a pin fixes decrees that cancel out, though the desk doesn't say that it would move" {
  tab = open_tab("/")
  decree_in(tab, [(2, "w"), (3, "s"), (5, "w")])
  pin(tab, "Night of Lanterns II")
  check_refused(
    tab,
    2,
    "That would change the months before Night of Lanterns II, which is pinned.",
  )
}

// The first world's sky has 19 days to spare, and the first four months here take 21.
test "clearing can't run the calendar off the charted sky, and a pin comes ahead of that" {
  tab = open_tab("/")
  decree_in(tab, [(4, "s"), (5, "s"), (0, "eww"), (1, "eww"), (2, "ww"), (3, "w")])
  check_refused(tab, 4, "That would run the calendar off the end of the charted sky.")
  pin(tab, "Night of Lanterns II")
  expect news(tab) == "Night of Lanterns II is pinned."
  check_refused(tab, 4, "That would move Night of Lanterns II, which is pinned.")
}

test "copying, or C behind a dialog, clears nothing" {
  tab = open_tab("/")
  tab.press("w")
  for keys in ["ctrl+c", "meta+c"] { tab.press(keys) }
  tab.click("Rules")
  for key in ["c", "escape"] { tab.press(key) }
  expect decrees(tab) == "1 decree"
  tab.press("c")
  expect decrees(tab) == "0 decrees"
}
