import test_tabs { open_tab }
import ./helpers { heading, press_keys }

with test_tabs

test "a world can be finished from the keyboard" {
  tab = open_tab("/")
  press_keys(tab, "awddaees")
  expect heading(tab) == "Reed I 9 days" and tab.is_visible("Receive your tablet")
  tab.press("ctrl+z")
  expect not tab.is_visible("Receive your tablet")
  tab.press("ctrl+shift+z")
  tab.press("h")
  expect tab.is_visible("The astronomer wouldn’t change a thing.")
}

test "keys make no decrees behind a dialog" {
  tab = open_tab("/")
  tab.click(each("Rules", "Worlds"))
  tab.press("w")
  tab.press("escape")
  tab.press("s")
  expect heading(tab) == "Thaw I 9 days"
}
