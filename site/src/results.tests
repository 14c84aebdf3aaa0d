// A world's result and seals. What the keeper can do with a best calendar is in
// best_calendar.tests.
import test_tabs { css, open_tab }
import ./helpers { decrees, finish_in_three, open_save, press_keys, seals_of }

test "a world's seals are for the best calendar that was ever finished there" with test_tabs {
  tab = open_tab("/")
  press_keys(tab, "wds")
  tab.click("Start over")
  expect seals_of(tab, [1]) == [3]
  tab.click("Worlds")
  expect tab.count(css(".world .seals")) == 1
}

test "a worse finish doesn't take away a seal" with test_tabs {
  tab = open_tab("/")
  press_keys(tab, "wdsdddde")
  expect tab.is_visible("Receive your tablet") and decrees(tab) == "3 decrees"
  expect seals_of(tab, [1]) == [3]
}

test "a saved result that nobody could have earned counts as none" with test_tabs {
  tab = open_save(`{"records":[[1,{"best":-4}]]}`)
  expect seals_of(tab, [1]) == [0] and tab.has_text(css(".news"), "Pick a month")
  finish_in_three(tab)
  expect seals_of(tab, [1]) == [2]
}

table spare_decrees(kind: Months) -> Int? {
  :best_finish  => 0
  :worse_finish => 1
  else          => none
}

test "a world's result is the best that a keeper could have earned, of all that its record shows" {
  set_time_limit(120s)
  number = each(1, 6, 20)
  (world, fewest) = (world_at(number), fewest_at(number))
  samples = Months.all.map(kind => (months_of(kind, world), spare_decrees(kind)))
  stated_results: List<Int?> = [none, -4, 0, fewest - 1, fewest, fewest + 1, fewest + 3]
  for stated in stated_results {
    for (months, spare) in samples {
      for (best_months, best_spare) in samples {
        var progress = Progress {}
        progress.records[number] = Record { months, best: stated, best_months }
        finishes = [spare, best_spare].filter_map(it => it.map(extra => fewest + extra))
        results = finishes + [stated].filter_map(it => it).filter(it => it >= fewest)
        expect progress.best_result(number) == results.min()
        expect progress.best_calendar(number, world).map(it => it.decree_count()) == finishes.min()
      }
    }
  }
}
