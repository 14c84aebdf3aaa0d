import test_tabs { css, open_tab }

with test_tabs

test "a world can be finished from the keyboard" {
  tab = open_tab("/")
  for key in ["a", "w", "d", "d", "a", "e", "e", "s"] { tab.press(key) }
  expect tab.texts(css(".desk h3")) == ["Reed I 9 days"] and tab.is_visible("Receive your tablet")
  tab.press("ctrl+z")
  expect not tab.is_visible("Receive your tablet")
  tab.press("ctrl+shift+z")
  tab.press("h")
  expect tab.is_visible("The astronomer wouldn’t change a thing.")
}

test "keys make no decrees behind a dialog" {
  tab = open_tab("/")
  tab.click(each("Rules", "Worlds"))
  tab.press("w")
  tab.press("escape")
  tab.press("s")
  expect tab.texts(css(".desk h3")) == ["Thaw I 9 days"]
}

test "the almanac gives the world's lengths" {
  expect open_tab("/").texts(css(".almanac li")) == [
    "The sun takes 44 days, and a year of plain months 40.",
    "The moon takes 9¾ days, and a plain month 10.",
    "The market opens every 6 days.",
  ]
}

test "pressing things at random breaks nothing" {
  set_time_limit(120s)
  open_tab("/").run_random_steps(120)
}
