import test_tabs { css, open_tab, wait }
import ./helpers { heading, news, open_world }

with test_tabs

test "decrees change the chosen month alone" {
  tab = open_tab("/")
  tab.click("Later month")
  tab.click("Lengthen")
  tab.click("Leap month")
  expect heading(tab) == "Reed I 11 days, then a leap month"
  tab.click("Strike leap")
  expect heading(tab) == "Reed I 11 days"
  tab.click("Earlier month")
  tab.click("Shorten")
  expect heading(tab) == "Thaw I 9 days" and tab.is_disabled("Earlier month")
  for _ in 0..7 { tab.click("Later month") }
  expect heading(tab) == "Frost II 10 days" and tab.is_disabled("Later month")
}

test "a refused decree says why, and isn't a step to undo" {
  tab = open_tab("/")
  for _ in 0..3 { tab.click("Lengthen") }
  expect heading(tab) == "Thaw I 12 days"
  expect tab.is_visible("A month can gain only two days.")
  tab.click("Undo")
  expect heading(tab) == "Thaw I 11 days"
}

test "a refusal suggests an earlier month only when one has room" {
  (act, opposite, reason) = each(
    ("Lengthen", "Shorten", "A month can gain only two days."),
    ("Shorten", "Lengthen", "A month can lose only two days."),
  )
  tab = open_tab("/")
  for button in [act, act, act] { tab.click(button) }
  expect news(tab) == reason
  for button in ["Later month", act, act, act] { tab.click(button) }
  expect news(tab) == reason
  for button in ["Earlier month", opposite, "Later month", act] { tab.click(button) }
  expect news(tab) == "{reason} Try an earlier one."
}

test "leap months can't outrun the sky" {
  tab = open_tab("/")
  for _ in 0..3 {
    tab.click("Later month")
    tab.click("Leap month")
  }

  expect heading(tab) == "Frost I 10 days"
  expect tab.is_visible("That would run the calendar off the end of the charted sky.")
}

test "starting over can be undone, and a new decree forgets the redo" {
  tab = open_tab("/")
  expect tab.is_disabled("Undo") and tab.is_disabled("Redo") and tab.is_disabled("Start over")
  tab.click("Shorten")
  tab.click("Start over")
  expect heading(tab) == "Thaw I 10 days"
  tab.click("Undo")
  expect heading(tab) == "Thaw I 9 days"
  tab.click("Redo")
  expect heading(tab) == "Thaw I 10 days"
  tab.click("Undo")
  tab.click("Shorten")
  expect heading(tab) == "Thaw I 8 days" and tab.is_disabled("Redo")
}

test "Undo and Redo say what they keep and lose, and count the festivals if there are many" {
  tab = open_world(2)
  tab.click("Shorten")
  expect news(tab)
    == "Every later date slides 1 day back. Kept: 4 festivals. Lost: Procession of Boats III."
  tab.click("Undo")
  expect news(tab) == "Undone. Kept: Procession of Boats III. Lost: 4 festivals."
  tab.click("Redo")
  expect news(tab) == "Done again. Kept: 4 festivals. Lost: Procession of Boats III."
}

test "a hint chooses its month, and leaves the decree to the keeper" {
  tab = open_tab("/")
  for button in ["Later month", "Shorten", "Later month", "Leap month", "Hint"] {
    tab.click(button)
  }

  expect tab.is_visible("The astronomer would lengthen Thaw I.")
    and heading(tab) == "Thaw I 10 days"
  for button in ["Lengthen", "Hint"] { tab.click(button) }
  expect tab.is_visible("The astronomer would strike the leap month after Sheaf I.")
  for button in ["Strike leap", "Hint"] { tab.click(button) }
  expect tab.is_visible("The astronomer wouldn’t change a thing.")
}

test "each button says how far it slides, and the spiral shows the month that it's for" {
  tab = open_tab("/")
  expect tab.texts(css(".act small")) == ["−1 day", "+1 day", "+7 days"]
  for button in ["Later month", "Leap month"] { tab.click(button) }
  expect tab.texts(css(".act small")) == ["−1 day", "+1 day", "−7 days"]
  wait(1s)
  expect tab.texts(css(".month[aria-pressed='true'] text")) == ["Reed I", "Leap"]
}
