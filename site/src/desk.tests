import test_tabs { css, open_tab, wait }
import ./helpers { heading, news }

with test_tabs

test "decrees change the chosen month alone" {
  tab = open_tab("/")
  tab.click("Later month")
  tab.click("Lengthen")
  tab.click("Leap month")
  expect heading(tab) == "Reed I 11 days, then a leap month"
  tab.click("Strike leap")
  expect heading(tab) == "Reed I 11 days"
  tab.click("Earlier month")
  tab.click("Shorten")
  expect heading(tab) == "Thaw I 9 days" and tab.is_disabled("Earlier month")
  for _ in 0..7 { tab.click("Later month") }
  expect heading(tab) == "Frost II 10 days" and tab.is_disabled("Later month")
}

test "a refused decree says why, and isn't a step to undo" {
  tab = open_tab("/")
  for _ in 0..3 { tab.click("Lengthen") }
  expect heading(tab) == "Thaw I 12 days"
  expect tab.is_visible("A month can gain only two days.")
  tab.click("Undo")
  expect heading(tab) == "Thaw I 11 days"
}

test "a refusal suggests an earlier month only when one has room" {
  (act, opposite, reason) = each(
    ("Lengthen", "Shorten", "A month can gain only two days."),
    ("Shorten", "Lengthen", "A month can lose only two days."),
  )
  tab = open_tab("/")
  for button in [act, act, act] { tab.click(button) }
  expect news(tab) == reason
  for button in ["Later month", act, act, act] { tab.click(button) }
  expect news(tab) == reason
  for button in ["Earlier month", opposite, "Later month", act] { tab.click(button) }
  expect news(tab) == "{reason} Try an earlier one."
}

test "leap months can't outrun the sky" {
  tab = open_tab("/")
  for _ in 0..3 {
    tab.click("Later month")
    tab.click("Leap month")
  }

  expect heading(tab) == "Frost I 10 days"
  expect tab.is_visible("That would run the calendar off the end of the charted sky.")
}

test "each button says how far it slides, and the spiral shows the month that it's for" {
  tab = open_tab("/")
  expect tab.texts(css(".act small")) == ["−1 day", "+1 day", "+7 days"]
  for button in ["Later month", "Leap month"] { tab.click(button) }
  expect tab.texts(css(".act small")) == ["−1 day", "+1 day", "−7 days"]
  wait(1s)
  expect tab.texts(css(".month[aria-pressed='true'] text")) == ["Reed I", "Leap"]
}
