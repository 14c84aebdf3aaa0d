import test_tabs { BrowserTab, css, open_tab }
import ./moon { lit_part }

with test_tabs

// The first world charts 99 days.
fn days_matching(tab: BrowserTab, selector: Str) -> List<Int> {
  List
    .filled_by(99, day => Int(day))
    .filter(day => tab.count(css("[data-day='{day}']{selector}")) > 0)
}

test "the spiral draws each day with its moon, its season and its market" {
  tab = open_tab("/")
  expect tab.count(css(".day")) == 99 and days_matching(tab, ".day").size == 99
  expect days_matching(tab, " .phase [d='{lit_part(0.5)}']")
    == [4, 14, 24, 34, 43, 53, 63, 73, 82, 92]
  expect days_matching(tab, " .awning") == List.filled_by(17, market => market * 6)
  expect days_matching(tab, ".winter")
    == List.filled_by(11, day => 33 + day) + List.filled_by(11, day => 77 + day)
}
