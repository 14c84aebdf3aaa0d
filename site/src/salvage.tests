// Opens saves that have been damaged.
import test_tabs { css }
import ./helpers { decrees, open_save, seals_of }

with test_tabs

const warning = "Some of your saved progress couldn’t be read."

test "a damaged entry costs only its own world, and the keeper is told until a move is saved" {
  text = `{"last_world":2,"records":[[1,{"best":2}],[2,{"best":6}],[3,{"months":[{"days":"x"}]}]]}`
  tab = open_save(text)
  expect tab.is_visible("World 2") and tab.texts(css(".news")) == [warning]
  expect seals_of(tab, [1, 2, 3]) == [3, 2, 0]
  tab.click("Lengthen")
  tab.reload()
  expect decrees(tab) == "1 decree" and seals_of(tab, [1, 2, 3]) == [3, 2, 0]
  expect not tab.is_visible(warning) and tab.stored(:local, "progress.unread") == text
}

test "a last world that can't be read means the first, and costs nothing else" {
  last_world = each("61", "0", `"2"`, "null", "2.5", "[]")
  tab = open_save(`{"last_world":` + last_world + `,"records":[[1,{"best":2}]]}`)
  expect tab.is_visible("World 1") and tab.is_visible(warning) and seals_of(tab, [1]) == [3]
}

test "text that isn't a save starts afresh, and is set aside" {
  text = each("nonsense", "", "null", "[]", `{"records":7}`, `{"records":[[1,{"best":2}]`)
  tab = open_save(text)
  expect tab.is_visible("World 1") and tab.is_visible(warning) and seals_of(tab, [1]) == [0]
  tab.click("Lengthen")
  tab.reload()
  expect not tab.is_visible(warning) and tab.stored(:local, "progress.unread") == text
}
