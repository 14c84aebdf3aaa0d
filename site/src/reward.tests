import test_tabs { css, open_tab }
import ./helpers { decree_in, open_world, press_keys }

with test_tabs

test "the tablet is offered only while every festival is kept" {
  tab = open_tab("/")
  press_keys(tab, "wd")
  expect not tab.is_visible("Receive your tablet")
  tab.click("Shorten")
  expect tab.is_visible("Receive your tablet")
    and tab.has_text(css(".news"), "Every festival is kept!")
  tab.click("Undo")
  expect not tab.is_visible("Receive your tablet")
}

test "the tablet records the keeper's own calendar" {
  tab = open_tab("/")
  press_keys(tab, "wdsddddde")
  tab.click("Receive your tablet")
  expect tab.texts(css("[data-year='0'] .entry")) == ["Thaw 11", "Reed 9", "Sheaf 10", "Frost 10"]
  expect tab.texts(css("[data-year='1'] .entry"))
    == ["Thaw 10", "Reed 10", "Sheaf 10", "Leap 7", "Frost 10"]
  expect tab.texts(css(".decreed .entry")) == ["Thaw 11", "Reed 9", "Leap 7"]
  expect tab.count(css(".decreed .wedge")) == 2 + 9 + 7
  expect tab.texts(css("[data-year] > g:nth-of-type(2) .feast-day")) == ["4th", "4th"]
  expect tab.texts(css(".legend")) == ["Night of Lanterns: full moon"]
  expect tab.texts(css(".summary")) == ["87 days, measured out by 3 decrees"]
  expect tab.count(css(".stamp")) == 2 and tab.has_text(css(".praise"), "you could save 1 decree.")
}

test "a cheapest finish has three seals, and leads on to the next world" {
  tab = open_tab("/")
  press_keys(tab, "wds")
  tab.click("Receive your tablet")
  expect tab.count(css(".stamp")) == 3 and tab.has_text(css(".praise"), "No keeper could")
  tab.click("Next world")
  expect tab.is_visible("World 2") and tab.count(css("#tablet")) == 0
}

test "a finish with three decrees to spare has one seal" {
  tab = open_tab("/")
  decree_in(tab, [(0, "w"), (1, "s"), (5, "s"), (7, "ss")])
  tab.click("Receive your tablet")
  expect tab.count(css(".stamp")) == 1
  expect tab.texts(css(".summary")) == ["77 days, measured out by 5 decrees"]
  expect tab.texts(css(".praise")) == ["Every festival is kept, though you could save 3 decrees."]
}

test "the last world's tablet offers no next world" {
  tab = open_world(60)
  decree_in(tab, [(0, "w"), (4, "w"), (1, "ww"), (2, "ww"), (5, "ww"), (6, "e"), (7, "s")])
  tab.click("Receive your tablet")
  expect tab.count(css(".stamp")) == 3
  expect tab.texts(css(".summary")) == ["145 days, measured out by 10 decrees"]
  expect tab.texts(css(".choices button")) == ["Back to the spiral", "Save the tablet"]
}

test "the tablet is saved as a picture that stands alone" {
  tab = open_tab("/")
  press_keys(tab, "wds")
  for button in ["Receive your tablet", "Save the tablet"] { tab.click(button) }
  [file] = tab.downloads() else panic("there should be one download")
  expect file.name == "First Light.svg"
  expect file.text().contains(`xmlns="http://www.w3.org/2000/svg"`)
    and file.text().contains("Thaw 11")
}

test "a festival that's held once is pressed into its own year alone" {
  tab = open_world(5)
  press_keys(tab, "ddddedsededsdddedddsde")
  tab.click("Receive your tablet")
  expect tab.texts(css("[data-year='2'] .feast-day")) == ["4th", "8th"]
  expect tab.texts(css("[data-year='3'] .feast-day")) == ["4th", "3rd", "8th"]
}
