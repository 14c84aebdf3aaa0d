import test_tabs { BrowserTab, css, open_tab, wait }
import ./atlas { world_at }
import ./helpers { decrees, open_world, press_keys }
import ./moon { lit_part }
import ./spiral { Spiral }

with test_tabs

// The first world charts 99 days.
fn days_matching(tab: BrowserTab, selector: Str) -> List<Int> {
  List
    .filled_by(99, day => Int(day))
    .filter(day => tab.count(css("[data-day='{day}']{selector}")) > 0)
}

test "the spiral draws each day with its moon, its season and its market" {
  tab = open_tab("/")
  expect tab.count(css(".day")) == 99 and days_matching(tab, ".day").size == 99
  expect days_matching(tab, " .phase [d='{lit_part(0.5)}']")
    == [4, 14, 24, 34, 43, 53, 63, 73, 82, 92]
  expect days_matching(tab, " .awning") == List.filled_by(17, market => market * 6)
  expect days_matching(tab, ".winter")
    == List.filled_by(11, day => 33 + day) + List.filled_by(11, day => 77 + day)
}

test "the months are drawn over the days that they have, and the sky stays put" {
  tab = open_tab("/")
  coil = Spiral(world_at(1).sky())
  full_moons = days_matching(tab, " .phase [d='{lit_part(0.5)}']")
  for button in ["Later month", "Lengthen", "Leap month"] { tab.click(button) }
  wait(1s)
  expect tab.attribute(css("[aria-label='Thaw I'] .tile"), "d") == coil.band(0.07, 9.93, 0.05, 0.51)
  expect tab.attribute(css("[aria-label='Reed I'] .tile"), "d")
    == coil.band(10.07, 20.93, 0.05, 0.51)
  expect tab.attribute(css(".leap"), "d") == coil.band(21.07, 27.93, 0.05, 0.51)
  expect tab.attribute(css("[aria-label='Frost II'] .tile"), "d")
    == coil.band(78.07, 87.93, 0.05, 0.51)
  expect tab.texts(css(".month text"))[..4] == ["Thaw I", "Reed I +1", "Leap", "Sheaf I"]
  expect days_matching(tab, " .phase [d='{lit_part(0.5)}']") == full_moons
}

// A selector for an element as it's drawn now, which stops matching if the attribute changes.
fn as_drawn(tab: BrowserTab, selector: Str, attribute: Str) -> Text {
  value = tab.attribute(css(selector), attribute) else panic("that isn't drawn")
  "{selector}[{attribute}='{value}']"
}

// Selectors for each day's season and place, its moon's shape and place, and any market.
fn sky_as_drawn(tab: BrowserTab) -> List<Text> {
  var parts = List<Text>()
  for number in 0..tab.count(css(".day")) {
    day = as_drawn(tab, ".day[data-day='{number}']", "class")
    parts.push(as_drawn(tab, "{day} > .night", "d"))
    parts.push(as_drawn(tab, as_drawn(tab, "{day} > g", "transform") + " > .moon > path", "d"))
    if tab.count(css("{day} > .awning")) > 0 { parts.push("{day} > .awning") }
  }

  parts
}

test "no decree in any month moves a moon, a season or a market, however many stand" {
  set_time_limit(120s)
  (number, count) = each((1, 16), (6, 40), (20, 40))
  tab = open_world(number)
  tab.set_frame_rate(2)
  (parts, almanac) = (sky_as_drawn(tab), tab.texts(css(".almanac li")))
  for month in 0..tab.count(css(".month")) {
    // Each month gets two decrees that stand, of every kind in turn.
    press_keys(tab, ["sed", "ssd", "eessd", "wwd"][month % 4])
    wait(1s)
    expect tab.count(css(parts.join(", "))) == parts.size
    expect tab.count(css(".day path")) == parts.size
    expect tab.texts(css(".almanac li")) == almanac
  }

  expect decrees(tab) == "{count} decrees"
}

fn is_framing(tab: BrowserTab, festival: Str, day: F64) -> Bool {
  frame = tab.attribute(css("[aria-label='{festival}'] .frame"), "d")
  frame == Spiral(world_at(1).sky()).band(day, day + 1.0, 0.53, 0.93)
}

test "a festival's marker slides to its day, even if the slide is interrupted" {
  tab = open_tab("/")
  expect is_framing(tab, "Night of Lanterns I", 13.0)
    and is_framing(tab, "Night of Lanterns II", 53.0)
  expect tab.texts(css(".marker text")) == ["+1"] and tab.count(css(".marker.kept")) == 1
  tab.click("Leap month")
  wait(100ms)
  expect not is_framing(tab, "Night of Lanterns I", 13.0)
  expect not is_framing(tab, "Night of Lanterns I", 20.0)
  tab.click("Shorten")
  tab.click("Shorten")
  wait(1s)
  expect is_framing(tab, "Night of Lanterns I", 18.0)
    and is_framing(tab, "Night of Lanterns II", 58.0)
  expect tab.texts(css(".marker text")) == ["−4", "+5"] and tab.count(css(".marker.kept")) == 0
}

test "nothing slides for someone who has asked for less motion" {
  tab = open_tab("/")
  tab.set_reduced_motion(true)
  tab.click("Leap month")
  expect is_framing(tab, "Night of Lanterns I", 20.0)
}

test "the hub and the trail follow the festival that's picked" {
  tab = open_tab("/")
  expect tab.texts(css(".hub text")) == ["Night of Lanterns I", "day 14, summer", "1 day early"]
  expect days_matching(tab, ".goal") == [4, 14, 24, 34, 43, 53, 63, 73, 82, 92]
  expect tab.attribute(css(".trail"), "d") == Spiral(world_at(1).sky()).line(13.5, 14.5, 0.99)
  tab.click(css(".marker.kept circle"))
  expect tab.texts(css(".hub text")) == ["Night of Lanterns II", "day 54, spring", "kept"]
  expect tab.attribute(css(".hub path"), "d") == lit_part(0.5) and tab.count(css(".trail")) == 0
  tab.click("Lengthen")
  expect tab.texts(css(".hub text"))[1..] == ["day 55, spring, market", "1 day late"]
}
