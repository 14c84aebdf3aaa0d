import test_tabs { css, open_tab }
import ./helpers { heading, news }

with test_tabs

test "World 1 is finished just as README.md shows" {
  tab = open_tab("/")
  expect heading(tab) == "Thaw I 10 days"
  tab.click("Lengthen")
  expect news(tab)
    == "Every later date slides 1 day on. Kept: Night of Lanterns I. Lost: Night of Lanterns II."
  for button in ["Later month", "Shorten"] { tab.click(button) }
  expect news(tab) == "Every later date slides 1 day back. Every festival is kept!"
  tab.click("Receive your tablet")
  expect tab.texts(css(".summary")) == ["80 days, measured out by 2 decrees"]
  expect tab.count(css(".stamp")) == 3
}

test "pressing things at random breaks nothing" {
  set_time_limit(120s)
  open_tab("/").run_random_steps(120)
}
