// A world's best calendar, as the keeper meets it on the page.
import test_tabs { BrowserTab, css, open_tab }
import ./helpers { decrees, finish_in_three, open_save, press_keys, seals_of, travel }

with test_tabs

// Opens the tablet, and reads its seals and the months that decrees have changed.
fn tablet(tab: BrowserTab) -> (Int, List<Text>) {
  tab.click("Receive your tablet")
  found = (Int(tab.count(css(".stamp"))), tab.texts(css(".decreed .entry")))
  tab.click("Back to the spiral")
  found
}

test "a tablet outlasts starting over, a visit elsewhere and a reload" {
  tab = open_tab("/")
  expect not tab.is_visible("Best calendar")
  press_keys(tab, "wds")
  expect tab.is_visible("Best calendar") and tab.is_disabled("Best calendar")
  tab.click("Start over")
  travel(tab, 2)
  expect not tab.is_visible("Best calendar")
  tab.reload()
  travel(tab, 1)
  tab.click("Best calendar")
  expect decrees(tab) == "2 decrees" and tablet(tab) == (3, ["Thaw 11", "Reed 9"])
  tab.click("Undo")
  expect decrees(tab) == "0 decrees" and not tab.is_visible("Receive your tablet")
}

test "a better finish replaces the best calendar, and a worse one doesn't" {
  tab = open_tab("/")
  finish_in_three(tab)
  for button in ["Start over", "Best calendar"] { tab.click(button) }
  expect decrees(tab) == "3 decrees" and tablet(tab) == (2, ["Thaw 11", "Reed 9", "Leap 7"])
  press_keys(tab, "ddddee")
  expect decrees(tab) == "3 decrees"
  tab.click("Best calendar")
  expect decrees(tab) == "2 decrees" and tablet(tab) == (3, ["Thaw 11", "Reed 9"])
}

test "in a tie, the first finish stays the best" {
  tab = open_tab("/")
  press_keys(tab, "wds")
  tab.click("Start over")
  press_keys(tab, "awdds")
  expect tablet(tab) == (3, ["Thaw 11", "Sheaf 9"]) and tab.is_enabled("Best calendar")
  tab.click("Best calendar")
  expect tablet(tab) == (3, ["Thaw 11", "Reed 9"])
}

test "a finished calendar in an older save is its world's best" {
  months = `{"days":11},{"days":9}` + `,{"days":10}`.repeat(6)
  tab = open_save(`{"records":[[1,{"best":2,"months":[` + months + "]}]]}")
  expect tab.has_text(css(".news"), "Pick a month")
  tab.click("Start over")
  tab.reload()
  tab.click("Best calendar")
  expect tablet(tab) == (3, ["Thaw 11", "Reed 9"])
}

test "seals that were saved with no calendar stay, beside a worse best calendar" {
  tab = open_save(`{"records":[[1,{"best":2}]]}`)
  expect seals_of(tab, [1]) == [3] and not tab.is_visible("Best calendar")
  finish_in_three(tab)
  for button in ["Start over", "Best calendar"] { tab.click(button) }
  expect decrees(tab) == "3 decrees" and tablet(tab) == (2, ["Thaw 11", "Reed 9", "Leap 7"])
  expect seals_of(tab, [1]) == [3]
}
