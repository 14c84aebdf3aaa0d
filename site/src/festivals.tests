// The festivals' cards and the tally.
import test_tabs { css, open_tab }
import ./helpers { heading, news, open_world, travel, watch }
import ./moon { lit_part }

with test_tabs

// The lanterns start on days 13 and 53, and the moon is full on days 14 and 53.
test "mending one year's festival loses the next, and the page says so" {
  tab = open_tab("/")
  expect tab.texts(css(".festivals h3")) == ["Night of Lanterns 4th of Reed"]
  expect tab.texts(css(".standing")) == ["I 1 day early", "II kept"]
  tab.click("Lengthen")
  expect tab.texts(css(".standing")) == ["I kept", "II 1 day late"]
  expect tab.texts(css(".year.kept")) == ["I kept"]
  expect news(tab)
    == "Every later date slides 1 day on. Kept: Night of Lanterns I. Lost: Night of Lanterns II."
  expect tab.texts(css(".tally > span"))
    == ["1 of 2 festivals kept", "1 decree · it can be done in 2"]
}

test "reversing a decree gives it back" {
  tab = open_tab("/")
  tab.click("Lengthen")
  tab.click("Shorten")
  expect tab.texts(css(".tally strong")) == ["1 of 2", "0 decrees"]
}

test "picking a festival chooses the last month that can move it" {
  tab = open_tab("/")
  tab.click("Night of Lanterns II: kept")
  expect heading(tab) == "Thaw II 10 days"
  tab.click("Shorten")
  expect tab.texts(css(".standing")) == ["I 1 day early", "II 1 day early"]
}

test "picking a festival that has no month before it leaves the same month chosen" {
  tab = open_world(6)
  watch(tab, "Wool Fair II")
  expect heading(tab) == "Blaze II 12 days"
  watch(tab, "First Furrow I")
  expect tab.texts(css(".watched b")) == ["First Furrow I"] and heading(tab) == "Blaze II 12 days"
}

// The vigil is on days 45, 100 and 155. Winter is the last 15 days of each 60, and the new moons in
// or near it are on days 45, 56, 101, 112, 157 and 168.
test "a festival with two needs shows how far it is from each, and from both" {
  tab = open_tab("/")
  travel(tab, 4)
  expect tab.texts(css(".heading .need")) == ["spring", "market day", "new moon", "winter"]
  expect tab.texts(css(".standing")) == [
    "I kept", "II kept", "III 3 days early",
    "I 1 day early", "II kept", "III 1 day late",
    "I kept", "II 12 days early", "III 13 days early",
  ]
  expect tab.texts(css(".part")) == ["✓", "✓", "+1", "+5", "+2", "+10"]
  expect tab.texts(css(".tally > span"))
    == ["4 of 9 festivals kept", "0 decrees · it can be done in 6"]
}

test "a festival's card draws the moon that it needs" {
  tab = open_tab("/")
  travel(tab, 6)
  expect tab.attribute(css(".heading .moon path"), "d") == lit_part(0.75)
}
