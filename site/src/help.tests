import test_tabs { css, open_tab }

with test_tabs

test "the rules warn that the nearest gold day may be out of reach" {
  tab = open_tab("/")
  tab.click("Rules")
  expect tab.has_text(css(".help"), "gold day may be out of reach, and another will do as well.")
}

test "the rules explain reach, pins and dead ends, and list the key for a pin" {
  tab = open_tab("/")
  tab.click("Rules")
  for phrase in ["faint and dashed", "can be pinned to its day", "no way to finish"] {
    expect tab.has_text(css(".help"), phrase)
  }

  expect tab.has_text(css(".keys"), "Pin, or unpin")
}

test "the rules explain Clear from here, and list its key" {
  tab = open_tab("/")
  tab.click("Rules")
  expect tab.has_text(css(".help"), "Clear from here, or the key C, repeals")
  expect tab.has_text(css(".keys"), "Clear from here")
}
