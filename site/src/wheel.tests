import test_tabs { BrowserTab, css, open_tab, wait }
import ./atlas { world_at }
import ./moon { lit_part }
import ./spiral { Spiral }

with test_tabs

// The first world charts 99 days.
fn days_matching(tab: BrowserTab, selector: Str) -> List<Int> {
  List
    .filled_by(99, day => Int(day))
    .filter(day => tab.count(css("[data-day='{day}']{selector}")) > 0)
}

test "the spiral draws each day with its moon, its season and its market" {
  tab = open_tab("/")
  expect tab.count(css(".day")) == 99 and days_matching(tab, ".day").size == 99
  expect days_matching(tab, " .phase [d='{lit_part(0.5)}']")
    == [4, 14, 24, 34, 43, 53, 63, 73, 82, 92]
  expect days_matching(tab, " .awning") == List.filled_by(17, market => market * 6)
  expect days_matching(tab, ".winter")
    == List.filled_by(11, day => 33 + day) + List.filled_by(11, day => 77 + day)
}

test "the months are drawn over the days that they have, and the sky stays put" {
  tab = open_tab("/")
  coil = Spiral(world_at(1).sky())
  full_moons = days_matching(tab, " .phase [d='{lit_part(0.5)}']")
  for button in ["Later month", "Lengthen", "Leap month"] { tab.click(button) }
  wait(1s)
  expect tab.attribute(css("[aria-label='Thaw I'] .tile"), "d") == coil.band(0.07, 9.93, 0.05, 0.51)
  expect tab.attribute(css("[aria-label='Reed I'] .tile"), "d")
    == coil.band(10.07, 20.93, 0.05, 0.51)
  expect tab.attribute(css(".leap"), "d") == coil.band(21.07, 27.93, 0.05, 0.51)
  expect tab.attribute(css("[aria-label='Frost II'] .tile"), "d")
    == coil.band(78.07, 87.93, 0.05, 0.51)
  expect tab.texts(css(".month text"))[..4] == ["Thaw I", "Reed I +1", "Leap", "Sheaf I"]
  expect days_matching(tab, " .phase [d='{lit_part(0.5)}']") == full_moons
}
