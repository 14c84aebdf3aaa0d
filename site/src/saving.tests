// Plays while the browser's storage is full, and after there's room again.
import test_tabs { BrowserTab, open_tab }
import ./helpers { choose_month, decrees, press_keys, seals_of, travel }

with test_tabs

fn says_unsaved(tab: BrowserTab) -> Bool {
  tab.screen().contains("Your changes couldn't be saved on this device.")
}

test "the page says so after each move that isn't saved, and then saves them all" {
  tab = open_tab("/")
  tab.set_storage_full(true)
  tab.click("Lengthen")
  expect says_unsaved(tab)
  if tab.is_visible("Dismiss") { tab.click("Dismiss") }
  press_keys(tab, "ds")
  expect says_unsaved(tab)
  tab.set_storage_full(false)
  choose_month(tab, 7)
  tab.click("Shorten")
  expect not says_unsaved(tab)
  tab.reload()
  expect decrees(tab) == "3 decrees" and seals_of(tab, [1]) == [3]
  tab.click("Best calendar")
  expect decrees(tab) == "2 decrees"
}

test "a tab that couldn't save does so once there's room, though another has saved first" {
  (first, second) = (open_tab("/"), open_tab("/"))
  first.set_storage_full(true)
  first.click("Lengthen")
  first.set_storage_full(false)
  travel(second, 2)
  second.click("Lengthen")
  press_keys(first, "ds")
  third = open_tab("/")
  expect third.is_visible("World 2") and decrees(third) == "1 decree"
  travel(third, 1)
  expect decrees(third) == "2 decrees" and seals_of(third, [1]) == [3]
}
