import test_tabs { css, open_tab, wait }
import ./helpers { heading, press_keys, travel }

with test_tabs

test "a world can be finished from the keyboard" {
  tab = open_tab("/")
  press_keys(tab, "awddaees")
  expect heading(tab) == "Reed I 9 days" and tab.is_visible("Receive your tablet")
  tab.press("ctrl+z")
  expect not tab.is_visible("Receive your tablet")
  tab.press("ctrl+shift+z")
  tab.press("h")
  expect tab.is_visible("The astronomer wouldn’t change a thing.")
}

test "keys make no decrees behind a dialog" {
  tab = open_tab("/")
  tab.click(each("Rules", "Worlds"))
  tab.press("w")
  tab.press("escape")
  tab.press("s")
  expect heading(tab) == "Thaw I 9 days"
}

test "the rules warn that the nearest gold day may be out of reach" {
  tab = open_tab("/")
  tab.click("Rules")
  expect tab.has_text(css(".help"), "gold day may be out of reach, and another will do as well.")
}

test "the rules explain reach, pins and dead ends, and list the key for a pin" {
  tab = open_tab("/")
  tab.click("Rules")
  for phrase in ["faint and dashed", "can be pinned to its day", "no way to finish"] {
    expect tab.has_text(css(".help"), phrase)
  }

  expect tab.has_text(css(".keys"), "Pin, or unpin")
}

test "the rules explain Clear from here, and list its key" {
  tab = open_tab("/")
  tab.click("Rules")
  expect tab.has_text(css(".help"), "Clear from here, or the key C, repeals")
  expect tab.has_text(css(".keys"), "Clear from here")
}

test "the almanac gives the world's lengths" {
  expect open_tab("/").texts(css(".almanac li")) == [
    "The sun takes 44 days, and a plain year 40.",
    "The moon takes 9¾ days, and a plain month 10.",
    "The market opens every 6 days.",
  ]
}

test "pressing things at random breaks nothing" {
  set_time_limit(120s)
  open_tab("/").run_random_steps(120)
}

test "months and festivals can be picked on the spiral, on a desktop and on a phone" {
  set_time_limit(120s)
  tab = open_tab("/")
  (width, height) = each((1366, 768), (360, 740))
  tab.resize(width, height)
  travel(tab, 6)
  tab.click(css("[aria-label='Blaze III'] text"))
  expect heading(tab) == "Blaze III 12 days"
  wait(1s)
  tab.click(css("[aria-label='Wool Fair IV'] .token"))
  expect heading(tab) == "Blaze IV 12 days"
  expect not tab.overflows_horizontally(css("html"))
  expect not tab.bounding_box(css(".stage")).overlaps(tab.bounding_box(css(".desk")))
}
