// What a tab shows, can take back and may save over, while other tabs save. For tabs whose storage
// is full, see saving.tests.
import json
import random
import test_tabs { BrowserTab, css, open_tab }
import ./calendar { Month }
import ./helpers {
  altered_save, decrees, heading, is_pinned, news, pin, press_keys, put_save, saved_progress,
  saved_text, seals_of, travel, watch,
}
import ./progress { Progress, Record }

with test_tabs

type Move = lengthen | shorten | start_over | undo | redo

// What a tab in the first world should show and be able to take back. Only the first month is
// played, so a calendar is just that month's length.
data Model { days: Int = 10, past: List<Int> = [], undone: List<Int> = [] }

fn Model.move_to(edit self, days: Int) {
  if days == @days or not 8 <= days <= 12 { return }
  @past.push(replace(edit @days, days))
  @undone.clear()
}

fn Model.make(edit self, move: Move) {
  match move {
    :lengthen => @move_to(@days + 1)
    :shorten => @move_to(@days - 1)
    :start_over => @move_to(10)
    :undo => if @past.pop() is some(earlier) { @undone.push(replace(edit @days, earlier)) }
    :redo => if @undone.pop() is some(later) { @past.push(replace(edit @days, later)) }
  }
}

table button_for(move: Move) -> Str {
  :lengthen   => "Lengthen"
  :shorten    => "Shorten"
  :start_over => "Start over"
  :undo       => "Undo"
  :redo       => "Redo"
}

fn make(tab: BrowserTab, move: Move) {
  if tab.is_enabled(button_for(move)) { tab.click(button_for(move)) }
}

fn check_page(tab: BrowserTab, model: Model) {
  expect heading(tab) == "Thaw I {model.days} days"
  expect tab.is_disabled("Undo") == model.past.is_empty()
  expect tab.is_disabled("Redo") == model.undone.is_empty()
}

test "a tab keeps its moves until another changes the very same calendar" {
  set_time_limit(240s)
  (tab, twin, away) = (open_tab("/"), open_tab("/"), open_tab("/"))
  for each_tab in [tab, twin, away] { each_tab.set_frame_rate(2) }
  travel(away, 2)
  var model = Model {}, rng = random.new(each(1, 2))
  for turn in 0..60 {
    move = Move.all[rng.below(Move.all.size)]
    before = news(tab)
    match rng.below(8) {
      0 => {
        make(twin, if model.days < 12 { :lengthen } else { :shorten })
        model = Model { days: if model.days < 12 { model.days + 1 } else { 11 } }
      }
      1 | 2 => {
        if turn % 3 == 0 { travel(away, 2 + turn % 2) } else { away.press("e") }
        expect news(tab) == before
      }
      else => {
        make(tab, move)
        model.make(move)
      }
    }

    check_page(tab, model)
  }
}

test "no move replaces a calendar that its tab hasn't seen, or is stopped by another world's" {
  set_time_limit(240s)
  move = each(Move.lengthen, Move.shorten, Move.start_over, Move.undo, Move.redo)
  (number, month_count) = each((1, 8), (2, 12))
  tab = open_tab("/")
  var model = Model {}
  for earlier in [Move.lengthen, Move.lengthen, Move.undo] {
    make(tab, earlier)
    model.make(earlier)
  }

  var progress = saved_progress(tab)
  theirs = Record { months: [Month { days: 8 }] + List.filled(month_count - 1, Month { days: 10 }) }
  progress.records[number] = theirs
  put_save(tab, json.encode(progress), is_heard: false)
  tab.click(button_for(move))
  if number == 1 { model = Model { days: 8 } } else { model.make(move) }
  expect saved_progress(tab).records.get(number) == theirs
  expect saved_progress(tab).records[1].months[0].days == model.days
  expect tab.has_text(css(".news"), "Another tab") == (number == 1)
  check_page(tab, model)
}

test "the best calendar doesn't replace one that its tab hasn't seen either" {
  tab = open_tab("/")
  press_keys(tab, "wds")
  tab.click("Start over")
  var progress = saved_progress(tab)
  progress.records[1].months[0].days = 8
  put_save(tab, json.encode(progress), is_heard: false)
  tab.click("Best calendar")
  expect saved_progress(tab) == progress and tab.has_text(css(".news"), "Another tab")
  expect tab.is_disabled("Undo") and not tab.is_visible("Receive your tablet")
  tab.click("Best calendar")
  expect tab.is_visible("Receive your tablet")
}

test "clearing reaches another tab, and doesn't replace a calendar that its own hasn't seen" {
  (tab, twin) = (open_tab("/"), open_tab("/"))
  press_keys(twin, "wdwdw")
  press_keys(tab, "ddc")
  expect decrees(twin) == "2 decrees" and twin.is_disabled("Clear from here")
  expect twin.is_disabled("Undo") and tab.is_enabled("Undo")
  var progress = saved_progress(tab)
  progress.records[1].months[7].days = 8
  put_save(tab, json.encode(progress), is_heard: false)
  press_keys(tab, "ac")
  expect saved_progress(tab) == progress and tab.has_text(css(".news"), "Another tab")
  expect tab.is_disabled("Undo")
  tab.press("c")
  expect news(tab) == "3 decrees are repealed, from Reed I on."
}

test "two tabs share a calendar, and neither can undo the other's work" {
  (first, second) = (open_tab("/"), open_tab("/"))
  first.click("Lengthen")
  second.click("Leap month")
  expect decrees(first) == "2 decrees" and first.is_disabled("Undo")
  travel(second, 2)
  second.click("Shorten")
  first.click("Lengthen")
  expect decrees(first) == "3 decrees" and decrees(second) == "1 decree"
}

test "starting over can still be undone after another tab has gone to another world" {
  (first, second) = (open_tab("/"), open_tab("/"))
  for button in ["Lengthen", "Later month", "Shorten", "Start over"] { first.click(button) }
  travel(second, 2)
  expect first.is_enabled("Undo")
  first.click("Undo")
  expect first.is_visible("Receive your tablet")
}

test "a decree keeps the results that another tab has saved, even before it has heard of them" {
  tab = open_tab("/")
  put_save(tab, `{"records":[[1,{"best":3}],[2,{"best":5}]]}`, is_heard: false)
  tab.click("Lengthen")
  expect seals_of(tab, [1, 2]) == [2, 3]
}

test "a decree doesn't erase a calendar that another tab has saved, even one that it hasn't heard of" {
  tab = open_tab("/")
  months = `{"days":11},{"days":9}` + `,{"days":10}`.repeat(6)
  put_save(tab, `{"records":[[1,{"months":[` + months + "]}]]}", is_heard: false)
  tab.click("Leap month")
  expect decrees(tab) == "2 decrees" and tab.is_visible("Receive your tablet")
  expect tab.is_visible("Another tab has changed this calendar, so your move wasn’t made.")
  tab.click("Leap month")
  tab.reload()
  expect decrees(tab) == "3 decrees"
}

const first_lanterns = "Night of Lanterns I"
const second_lanterns = "Night of Lanterns II"

test "tabs share pins, and only a change to this world's costs a tab its Undo" {
  (tab, other) = (open_tab("/"), open_tab("/"))
  press_keys(tab, "wds")
  for title in [second_lanterns, first_lanterns] { pin(tab, title) }
  expect is_pinned(other, second_lanterns) and is_pinned(other, first_lanterns)
  travel(other, 2)
  other.click("Lengthen")
  travel(other, 1)
  expect tab.is_enabled("Undo")
  other.click("Unpin")
  expect tab.is_disabled("Undo")
    and not is_pinned(tab, first_lanterns)
    and is_pinned(tab, second_lanterns)
}

test "no move is made in a tab that has missed a pin, or the pulling of one" {
  set_time_limit(120s)
  button = each("Lengthen", "Pin", "Start over", "Clear from here", "Best calendar", "Undo", "Redo")
  (tab, was_pinned) = (open_tab("/"), each(false, true))
  press_keys(tab, if was_pinned { "wpdsdddds" } else { "wdsdddds" })
  for step in ["Shorten", "Undo"] { tab.click(step) }
  watch(tab, second_lanterns)
  (bare, pinned) = (`"pins":[]`, `"pins":[{"feast":"lanterns","year":0}]`)
  theirs = if was_pinned {
    altered_save(tab, pinned, bare)
  } else {
    altered_save(tab, bare, pinned)
  }

  put_save(tab, theirs, is_heard: false)
  tab.click(button)
  expect news(tab) == "Another tab has changed this calendar, so your move wasn’t made."
  expect saved_text(tab) == theirs and tab.is_disabled("Undo")
  expect is_pinned(tab, first_lanterns) != was_pinned and not is_pinned(tab, second_lanterns)
}

test "a tab that has missed a world's very first move, a pin, can't decree, and then shows it" {
  tab = open_tab("/")
  text = `{"records":[[1,{"pins":[{"feast":"lanterns","year":1}]}]]}`
  put_save(tab, text, is_heard: false)
  tab.click("Lengthen")
  expect news(tab).starts_with("Another tab") and decrees(tab) == "0 decrees"
  expect tab.texts(css(".year.pinned")) == ["II kept"] and tab.is_disabled("Undo")
}
