import test_tabs { css, open_tab }

with test_tabs

test "the almanac gives the world's lengths" {
  expect open_tab("/").texts(css(".almanac li")) == [
    "The sun takes 44 days, and a plain year 40.",
    "The moon takes 9¾ days, and a plain month 10.",
    "The market opens every 6 days.",
  ]
}
