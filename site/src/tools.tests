// Undo, Redo, Start over and Hint. The other two are in clearing.tests and best_calendar.tests.
import test_tabs { open_tab }
import ./helpers { heading, news, open_world }

with test_tabs

test "starting over can be undone, and a new decree forgets the redo" {
  tab = open_tab("/")
  expect tab.is_disabled("Undo") and tab.is_disabled("Redo") and tab.is_disabled("Start over")
  tab.click("Shorten")
  tab.click("Start over")
  expect heading(tab) == "Thaw I 10 days"
  tab.click("Undo")
  expect heading(tab) == "Thaw I 9 days"
  tab.click("Redo")
  expect heading(tab) == "Thaw I 10 days"
  tab.click("Undo")
  tab.click("Shorten")
  expect heading(tab) == "Thaw I 8 days" and tab.is_disabled("Redo")
}

test "Undo and Redo say what they keep and lose, and count the festivals if there are many" {
  tab = open_world(2)
  tab.click("Shorten")
  expect news(tab)
    == "Every later date slides 1 day back. Kept: 4 festivals. Lost: Procession of Boats III."
  tab.click("Undo")
  expect news(tab) == "Undone. Kept: Procession of Boats III. Lost: 4 festivals."
  tab.click("Redo")
  expect news(tab) == "Done again. Kept: 4 festivals. Lost: Procession of Boats III."
}

test "a hint chooses its month, and leaves the decree to the keeper" {
  tab = open_tab("/")
  for button in ["Later month", "Shorten", "Later month", "Leap month", "Hint"] {
    tab.click(button)
  }

  expect tab.is_visible("The astronomer would lengthen Thaw I.")
    and heading(tab) == "Thaw I 10 days"
  for button in ["Lengthen", "Hint"] { tab.click(button) }
  expect tab.is_visible("The astronomer would strike the leap month after Sheaf I.")
  for button in ["Strike leap", "Hint"] { tab.click(button) }
  expect tab.is_visible("The astronomer wouldn’t change a thing.")
}
