// Going from world to world.
import test_tabs { css, open_tab }
import ./atlas { fewest_at, world_at, world_count }
import ./helpers { choose_month, decrees, heading, news, open_world, travel }

with test_tabs

test "each world keeps its own calendar, through a reload too" {
  tab = open_tab("/")
  tab.click("Lengthen")
  travel(tab, 20)
  expect decrees(tab) == "0 decrees" and tab.is_disabled("Undo")
  tab.click("Shorten")
  tab.click("Leap month")
  tab.reload()
  expect tab.is_visible("World 20") and decrees(tab) == "2 decrees"
  travel(tab, 1)
  expect decrees(tab) == "1 decree"
}

test "picking the world that's already open changes nothing" {
  tab = open_tab("/")
  tab.click("Lengthen")
  choose_month(tab, 1)
  before = news(tab)
  travel(tab, 1)
  expect heading(tab) == "Reed I 10 days" and news(tab) == before and tab.is_enabled("Undo")
}

test "leaving a large world in the middle of a slide leaves nothing of it behind" {
  tab = open_tab("/")
  travel(tab, 6)
  tab.click(css("li:last-child .year:last-child"))
  tab.click("Leap month")
  travel(tab, 1)
  expect tab.count(css(".month")) == 8 and tab.count(css(".marker")) == 2
  expect heading(tab) == "Thaw I 10 days"
  expect tab.texts(css(".hub .title")) == ["Night of Lanterns I"]
}

// The page makes its worlds in JavaScript, which the tests of the atlas don't run.
test "the page shows each world as the atlas has it, with each festival's years on its own card" {
  set_time_limit(120s)
  visited = each(1..=world_count)
  (tab, expected) = (open_world(visited), world_at(visited))
  expect tab.texts(css(".intro h2")) == ["World {visited} {expected.name}"]
  expect tab.count(css(".day")) == expected.sky().charted_days
  expect tab.texts(css(".tally > span"))[1] == "0 decrees · it can be done in {fewest_at(visited)}"
  expect tab.count(css(".festivals > li")) == expected.festivals.size
  for index, festival in expected.festivals {
    card = ".festivals > li:nth-child({index + 1})"
    years = if festival.only_year is none { expected.years } else { 1 }
    expect tab.has_text(css("{card} h3"), "{festival.feast.title} {festival.day}")
    expect tab.count(css("{card} .year")) == years
    expect tab.count(css("{card} .year[aria-label^='{festival.feast.title}']")) == years
  }
}
