// What the page says that the pins leave open.
import test_tabs { css, open_tab }
import ./helpers { decree_in, decrees, news, open_world, outlook, pin, press_keys, watch }

with test_tabs

test "while there's a pin, a line gives the fewest decrees that leave the fixed months alone" {
  tab = open_tab("/")
  tab.click("Lengthen")
  expect tab.count(css(".outlook")) == 0
  tab.click("Pin")
  expect decrees(tab) == "1 decree" and outlook(tab) == "With these pins it can be done in 2."
  press_keys(tab, "dwwwe")
  expect outlook(tab) == "With these pins it can be done in 2."
  pin(tab, "Night of Lanterns II")
  expect outlook(tab) == "With these pins it can be done in 4."
  tab.click("Start over")
  expect tab.count(css(".outlook")) == 0
}

test "a needless decree that isn't fixed doesn't count against the pins" {
  tab = open_tab("/")
  press_keys(tab, "wdsdddds")
  for title in ["Night of Lanterns I", "Night of Lanterns II"] { pin(tab, title) }
  expect decrees(tab) == "3 decrees" and outlook(tab) == "With these pins it can be done in 2."
}

test "a pin that shuts in a missed festival is a dead end, through a reload too" {
  tab = open_tab("/")
  pin(tab, "Night of Lanterns II")
  expect decrees(tab) == "0 decrees" and outlook(tab) == "Dead end from Night of Lanterns II on."
  expect tab.texts(css(".standing")) == ["I 1 day early", "II kept"]
  tab.reload()
  expect outlook(tab) == "Dead end from Night of Lanterns II on."
  tab.click("Hint")
  expect news(tab) == "The astronomer would unpin Night of Lanterns II."
}

test "a pin that fixes no month still has its line" {
  tab = open_world(6)
  pin(tab, "First Furrow I")
  expect outlook(tab) == "With these pins it can be done in 9." and tab.count(css(".fixed")) == 0
}

test "the tally and the hints keep to the world's own figure" {
  tab = open_world(3)
  press_keys(tab, "dw")
  pin(tab, "Barley Home I")
  expect tab.texts(css(".tally > span"))[1] == "1 decree · it can be done in 4"
  expect outlook(tab) == "With these pins it can be done in 6."
  watch(tab, "Counting of Stars II")
  tab.click("Hint")
  expect news(tab) == "The astronomer would unpin Barley Home I."
  expect tab.texts(css(".watched b")) == ["Barley Home I"] and tab.is_visible("Unpin")
}

test "a dead end names the earliest pin that would make it one alone" {
  tab = open_world(40)
  tab.click("Shorten")
  pin(tab, "Wool Fair I")
  expect outlook(tab) == "With these pins it can be done in 8."
  decree_in(tab, [(2, "ww"), (3, "ww"), (4, "w"), (6, "ww"), (7, "ww")])
  pin(tab, "Wool Fair II")
  expect outlook(tab) == "With these pins it can be done in 12."
  pin(tab, "First Furrow III")
  expect outlook(tab) == "Dead end from First Furrow III on."
  decree_in(tab, [(9, "w")])
  pin(tab, "Wool Fair III")
  expect tab.count(css(".pinned")) == 4 and outlook(tab) == "Dead end from First Furrow III on."
  tab.click("Hint")
  expect news(tab) == "The astronomer would unpin Wool Fair III."
}
