import test_tabs { css, open_tab }
import ./helpers { heading, news }

with test_tabs

// The lanterns start on days 13 and 53, and the moon is full on days 14 and 53.
test "mending one year's festival loses the next, and the page says so" {
  tab = open_tab("/")
  expect tab.texts(css(".festivals h3")) == ["Night of Lanterns 4th of Reed"]
  expect tab.texts(css(".standing")) == ["I 1 day early", "II kept"]
  tab.click("Lengthen")
  expect tab.texts(css(".standing")) == ["I kept", "II 1 day late"]
  expect tab.texts(css(".year.kept")) == ["I kept"]
  expect news(tab)
    == "Every later date slides 1 day on. Kept: Night of Lanterns I. Lost: Night of Lanterns II."
  expect tab.texts(css(".tally > span"))
    == ["1 of 2 festivals kept", "1 decree · it can be done in 2"]
}

test "reversing a decree gives it back" {
  tab = open_tab("/")
  tab.click("Lengthen")
  tab.click("Shorten")
  expect tab.texts(css(".tally strong")) == ["1 of 2", "0 decrees"]
}

test "picking a festival chooses the last month that can move it" {
  tab = open_tab("/")
  tab.click("Night of Lanterns II: kept")
  expect heading(tab) == "Thaw II 10 days"
  tab.click("Shorten")
  expect tab.texts(css(".standing")) == ["I 1 day early", "II 1 day early"]
}
