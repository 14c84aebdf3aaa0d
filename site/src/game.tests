import json
import test_tabs { css, open_tab }
import ./atlas { fewest_at, world_at, world_count }
import ./helpers {
  decrees, finish_in_three, heading, open_world, press_keys, put_save, saved_progress, seals_of,
  travel,
}
import ./moon { lit_part }
import ./progress { Progress }

with test_tabs

// The vigil is on days 45, 100 and 155. Winter is the last 15 days of each 60, and the new moons in
// or near it are on days 45, 56, 101, 112, 157 and 168.
test "a festival with two needs shows how far it is from each, and from both" {
  tab = open_tab("/")
  travel(tab, 4)
  expect tab.texts(css(".heading .need")) == ["spring", "market day", "new moon", "winter"]
  expect tab.texts(css(".standing")) == [
    "I kept", "II kept", "III 3 days early",
    "I 1 day early", "II kept", "III 1 day late",
    "I kept", "II 12 days early", "III 13 days early",
  ]
  expect tab.texts(css(".part")) == ["✓", "✓", "+1", "+5", "+2", "+10"]
  expect tab.texts(css(".tally > span"))
    == ["4 of 9 festivals kept", "0 decrees · it can be done in 6"]
}

test "each world keeps its own calendar, through a reload too" {
  tab = open_tab("/")
  tab.click("Lengthen")
  travel(tab, 20)
  expect decrees(tab) == "0 decrees" and tab.is_disabled("Undo")
  tab.click("Shorten")
  tab.click("Leap month")
  tab.reload()
  expect tab.is_visible("World 20") and decrees(tab) == "2 decrees"
  travel(tab, 1)
  expect decrees(tab) == "1 decree"
}

test "leaving a large world in the middle of a slide leaves nothing of it behind" {
  tab = open_tab("/")
  travel(tab, 6)
  tab.click(css("li:last-child .year:last-child"))
  tab.click("Leap month")
  travel(tab, 1)
  expect tab.count(css(".month")) == 8 and tab.count(css(".marker")) == 2
  expect heading(tab) == "Thaw I 10 days"
  expect tab.texts(css(".hub .title")) == ["Night of Lanterns I"]
}

test "two tabs share a calendar, and neither can undo the other's work" {
  (first, second) = (open_tab("/"), open_tab("/"))
  first.click("Lengthen")
  second.click("Leap month")
  expect decrees(first) == "2 decrees" and first.is_disabled("Undo")
  travel(second, 2)
  second.click("Shorten")
  first.click("Lengthen")
  expect decrees(first) == "3 decrees" and decrees(second) == "1 decree"
}

test "starting over can still be undone after another tab has gone to another world" {
  (first, second) = (open_tab("/"), open_tab("/"))
  for button in ["Lengthen", "Later month", "Shorten", "Start over"] { first.click(button) }
  travel(second, 2)
  expect first.is_enabled("Undo")
  first.click("Undo")
  expect first.is_visible("Receive your tablet")
}

test "a decree keeps the results that another tab has saved, even before it has heard of them" {
  tab = open_tab("/")
  put_save(tab, `{"records":[[1,{"best":3}],[2,{"best":5}]]}`, is_heard: false)
  tab.click("Lengthen")
  expect seals_of(tab, [1, 2]) == [2, 3]
}

test "a decree doesn't erase a calendar that another tab has saved, even one that it hasn't heard of" {
  tab = open_tab("/")
  months = `{"days":11},{"days":9}` + `,{"days":10}`.repeat(6)
  put_save(tab, `{"records":[[1,{"months":[` + months + "]}]]}", is_heard: false)
  tab.click("Leap month")
  expect decrees(tab) == "2 decrees" and tab.is_visible("Receive your tablet")
  expect tab.is_visible("Another tab has changed this calendar, so your move wasn’t made.")
  tab.click("Leap month")
  tab.reload()
  expect decrees(tab) == "3 decrees"
}

test "a damaged save gives a fresh calendar" {
  tab = open_tab("/")
  put_save(tab, each("nonsense", `{"last_world":61}`, `{"records":[[1,{"months":[{"days":3}]}]]}`))
  tab.reload()
  tab.click("Lengthen")
  expect tab.is_visible("World 1") and decrees(tab) == "1 decree"
}

test "the game can be played when nothing can be saved" {
  tab = open_tab("/")
  tab.set_storage_full(true)
  tab.click("Lengthen")
  tab.click("Lengthen")
  expect decrees(tab) == "2 decrees"
}

test "a world's seals are for the best calendar that was ever finished there" {
  tab = open_tab("/")
  press_keys(tab, "wds")
  tab.click("Start over")
  expect seals_of(tab, [1]) == [3]
  tab.click("Worlds")
  expect tab.count(css(".world .seals")) == 1
}

test "a festival's card draws the moon that it needs" {
  tab = open_tab("/")
  travel(tab, 6)
  expect tab.attribute(css(".heading .moon path"), "d") == lit_part(0.75)
}

test "a worse finish doesn't take away a seal" {
  tab = open_tab("/")
  press_keys(tab, "wdsdddde")
  expect tab.is_visible("Receive your tablet") and decrees(tab) == "3 decrees"
  expect seals_of(tab, [1]) == [3]
}

test "what's saved is the calendar, and just the result that it earned" {
  tab = open_tab("/")
  finish_in_three(tab)
  months = `[{"days":11},{"days":9},{"days":10},{"days":10},{"days":10},{"days":10,"leap_days":7},{"days":10},{"days":10}]`
  expected = `{"records":[[1,{"best":3,"months":` + months + `,"best_months":` + months + "}]]}"
  expect saved_progress(tab) == json.decode<Progress>(expected)
  expect seals_of(tab, [1]) == [2]
}

// The page makes its worlds in JavaScript, which the tests of the atlas don't run.
test "the page shows each world as the atlas has it, with each festival's years on its own card" {
  set_time_limit(120s)
  visited = each(1..=world_count)
  (tab, expected) = (open_world(visited), world_at(visited))
  expect tab.texts(css(".intro h2")) == ["World {visited} {expected.name}"]
  expect tab.count(css(".day")) == expected.sky().charted_days
  expect tab.texts(css(".tally > span"))[1] == "0 decrees · it can be done in {fewest_at(visited)}"
  expect tab.count(css(".festivals > li")) == expected.festivals.size
  for index, festival in expected.festivals {
    card = ".festivals > li:nth-child({index + 1})"
    years = if festival.only_year is none { expected.years } else { 1 }
    expect tab.has_text(css("{card} h3"), "{festival.feast.title} {festival.day}")
    expect tab.count(css("{card} .year")) == years
    expect tab.count(css("{card} .year[aria-label^='{festival.feast.title}']")) == years
  }
}
