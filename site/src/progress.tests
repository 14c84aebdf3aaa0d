import test_tabs { css }
import ./helpers { finish_in_three, open_save, seals_of }

test "a saved result that nobody could have earned counts as none" with test_tabs {
  tab = open_save(`{"records":[[1,{"best":-4}]]}`)
  expect seals_of(tab, [1]) == [0] and tab.has_text(css(".news"), "Pick a month")
  finish_in_three(tab)
  expect seals_of(tab, [1]) == [2]
}
