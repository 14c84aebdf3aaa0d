// Pins, as the keeper meets them on the page.
import test_tabs { BrowserTab, css, open_tab }
import ./helpers {
  choose_month, decrees, heading, is_pinned, news, open_save, outlook, pin, press_keys, seals_of,
  travel,
}

with test_tabs

const first = "Night of Lanterns I"
const second = "Night of Lanterns II"

fn refusal(title: Str) -> Text { "That would move {title}, which is pinned." }

test "only a kept festival can be pinned, and a refused pin isn't a step to undo" {
  tab = open_tab("/")
  expect tab.texts(css(".watched b")) == [first]
  if each(true, false) { tab.click("Pin") } else { tab.press("p") }
  expect news(tab) == "Only a kept festival can be pinned."
  expect not is_pinned(tab, first) and tab.is_disabled("Undo")
}

test "a pin holds one year's festival, refuses the months before it, and costs nothing" {
  tab = open_tab("/")
  press_keys(tab, "wp")
  expect news(tab) == "Night of Lanterns I is pinned." and decrees(tab) == "1 decree"
  expect not is_pinned(tab, second) and is_pinned(tab, first)
  for button in ["Lengthen", "Shorten", "Leap month"] {
    tab.click(button)
    expect news(tab) == refusal(first) and heading(tab) == "Thaw I 11 days"
  }

  expect tab.count(css(".acts .refused")) == 3
  for button in ["Later month", "Shorten"] { tab.click(button) }
  tab.click("Unpin")
  tab.click("Pin")
  expect tab.is_visible("{second}: kept") and not is_pinned(tab, second)
  tab.click("Receive your tablet")
  expect tab.count(css(".stamp")) == 3
}

test "a pin comes ahead of any other reason, and a fixed month is never suggested" {
  tab = open_tab("/")
  press_keys(tab, "wpdwww")
  expect news(tab) == "A month can gain only two days."
  tab.click("Leap month")
  expect decrees(tab) == "4 decrees" and tab.is_visible("Receive your tablet")
  pin(tab, second)
  choose_month(tab, 1)
  for button in ["Strike leap", "Lengthen"] {
    tab.click(button)
    expect news(tab) == refusal(second)
  }

  press_keys(tab, "as")
  expect news(tab) == refusal(first) and decrees(tab) == "4 decrees"
}

test "pinning and unpinning are saved with their world, and can be undone and redone" {
  tab = open_tab("/")
  pin(tab, second)
  tab.click("Unpin")
  expect news(tab) == "Night of Lanterns II is unpinned."
  for (button, expected) in [("Undo", true), ("Undo", false), ("Redo", true)] {
    tab.click(button)
    expect is_pinned(tab, second) == expected
  }

  travel(tab, 2)
  expect tab.is_disabled("Start over")
  tab.reload()
  travel(tab, 1)
  expect is_pinned(tab, second) and decrees(tab) == "0 decrees"
}

test "a pin alone enables Start over, which pulls it" {
  tab = open_tab("/")
  pin(tab, second)
  tab.click("Start over")
  expect news(tab) == "Every decree is repealed. Every pin is pulled."
  expect not is_pinned(tab, second) and tab.is_disabled("Start over")
  tab.click("Undo")
  expect is_pinned(tab, second)
}

test "Best calendar pulls every pin, and one Undo brings back both calendar and pins" {
  tab = open_tab("/")
  press_keys(tab, "wdsdddds")
  for title in [first, second] { pin(tab, title) }
  tab.click("Best calendar")
  expect decrees(tab) == "2 decrees" and not is_pinned(tab, first) and not is_pinned(tab, second)
  tab.click("Undo")
  expect decrees(tab) == "3 decrees" and is_pinned(tab, first) and is_pinned(tab, second)
}

test "Best calendar says that it pulls the pins, and Undo brings back their dead end" {
  tab = open_tab("/")
  press_keys(tab, "wds")
  tab.click("Start over")
  pin(tab, second)
  tab.click("Best calendar")
  expect news(tab) == "Your best calendar is restored. Every pin is pulled. Every festival is kept!"
  tab.click("Undo")
  expect news(tab) == "Undone. Lost: Night of Lanterns I." and decrees(tab) == "0 decrees"
  expect outlook(tab) == "Dead end from Night of Lanterns II on."
}

fn open_with_pins(pins: Str) -> BrowserTab {
  open_save(`{"records":[[1,{"best":2,"pins":[` + pins + "]}]]}")
}

test "a saved pin on anything but a kept festival counts as none, with no message" {
  stray = each(
    `{"feast":"lanterns","year":0}`,
    `{"feast":"lanterns","year":2}`,
    `{"feast":"lanterns","year":-1}`,
    `{"feast":"wool","year":1}`,
    `{"feast":"picnic","year":1}`,
  )
  tab = open_with_pins(stray)
  expect news(tab).starts_with("Pick a month") and tab.is_disabled("Start over")

  // Nor does it come to life once its festival is kept.
  tab.click("Lengthen")
  expect not is_pinned(tab, first) and seals_of(tab, [1]) == [3]
}

test "a pin that's saved twice is pulled at once, and a stray one beside it does no harm" {
  twice = `,{"feast":"lanterns","year":1}`.repeat(2)
  tab = open_with_pins(`{"feast":"picnic","year":0}` + twice)
  expect is_pinned(tab, second)
  tab.click("Unpin")
  expect tab.is_disabled("Start over")
}

test "a pin shows on its card and its marker, and bakes the months before its own" {
  tab = open_tab("/")
  press_keys(tab, "wdsp")
  expect tab.texts(css(".fixed text")) == ["Thaw I +1"]
  expect tab.texts(css(".year.pinned")) == ["I kept"] and tab.count(css(".standing svg")) == 1
  expect tab.name_of(css(".year.pinned")) == "Night of Lanterns I: kept, pinned"
  expect tab.name_of(css(".marker:has(.pinhead)")) == "Night of Lanterns I, pinned"
  pin(tab, second)
  expect tab.texts(css(".fixed text"))
    == ["Thaw I +1", "Reed I −1", "Sheaf I", "Frost I", "Thaw II"]
  expect tab.count(css("[aria-description='Fixed by a pin']")) == 5
  tab.click(css("[aria-label='Sheaf I'] .tile"))
  expect heading(tab) == "Sheaf I 10 days"
  tab.click("Start over")
  expect tab.count(css(".fixed, .pinned, .pinhead, [aria-label$='pinned'], [aria-description]"))
    == 0
}

test "the tablet is the same with pins as without" {
  set_time_limit(120s)
  tab = open_tab("/")
  press_keys(tab, "wds")
  for toggle in ["Pin", "Unpin"] {
    for button in ["Receive your tablet", "Save the tablet", "Back to the spiral", toggle] {
      tab.click(button)
    }
  }

  [bare, pinned] = tab.downloads() else panic("there should be two downloads")
  expect pinned.text() == bare.text()
}
