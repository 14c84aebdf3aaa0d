// Plays the first world in one tab while other tabs save, beside a model of what the first tab
// should then show and be able to take back.
import json
import random
import test_tabs { BrowserTab, css, open_tab }
import ./calendar { Month }
import ./helpers { decrees, heading, news, press_keys, put_save, saved_progress, travel }
import ./progress { Progress, Record }

with test_tabs

type Move = lengthen | shorten | start_over | undo | redo

// Only the first month is played, so a calendar is just that month's length.
data Model { days: Int = 10, past: List<Int> = [], undone: List<Int> = [] }

fn Model.move_to(edit self, days: Int) {
  if days == @days or not 8 <= days <= 12 { return }
  @past.push(replace(edit @days, days))
  @undone.clear()
}

fn Model.make(edit self, move: Move) {
  match move {
    :lengthen => @move_to(@days + 1)
    :shorten => @move_to(@days - 1)
    :start_over => @move_to(10)
    :undo => if @past.pop() is some(earlier) { @undone.push(replace(edit @days, earlier)) }
    :redo => if @undone.pop() is some(later) { @past.push(replace(edit @days, later)) }
  }
}

table button_for(move: Move) -> Str {
  :lengthen   => "Lengthen"
  :shorten    => "Shorten"
  :start_over => "Start over"
  :undo       => "Undo"
  :redo       => "Redo"
}

fn make(tab: BrowserTab, move: Move) {
  if tab.is_enabled(button_for(move)) { tab.click(button_for(move)) }
}

fn check_page(tab: BrowserTab, model: Model) {
  expect heading(tab) == "Thaw I {model.days} days"
  expect tab.is_disabled("Undo") == model.past.is_empty()
  expect tab.is_disabled("Redo") == model.undone.is_empty()
}

test "a tab keeps its moves until another changes the very same calendar" {
  set_time_limit(240s)
  (tab, twin, away) = (open_tab("/"), open_tab("/"), open_tab("/"))
  for each_tab in [tab, twin, away] { each_tab.set_frame_rate(2) }
  travel(away, 2)
  var model = Model {}, rng = random.new(each(1, 2))
  for turn in 0..60 {
    move = Move.all[rng.below(Move.all.size)]
    before = news(tab)
    match rng.below(8) {
      0 => {
        make(twin, if model.days < 12 { :lengthen } else { :shorten })
        model = Model { days: if model.days < 12 { model.days + 1 } else { 11 } }
      }
      1 | 2 => {
        if turn % 3 == 0 { travel(away, 2 + turn % 2) } else { away.press("e") }
        expect news(tab) == before
      }
      else => {
        make(tab, move)
        model.make(move)
      }
    }

    check_page(tab, model)
  }
}

test "no move replaces a calendar that its tab hasn't seen, or is stopped by another world's" {
  set_time_limit(240s)
  move = each(Move.lengthen, Move.shorten, Move.start_over, Move.undo, Move.redo)
  (number, month_count) = each((1, 8), (2, 12))
  tab = open_tab("/")
  var model = Model {}
  for earlier in [Move.lengthen, Move.lengthen, Move.undo] {
    make(tab, earlier)
    model.make(earlier)
  }

  var progress = saved_progress(tab)
  theirs = Record { months: [Month { days: 8 }] + List.filled(month_count - 1, Month { days: 10 }) }
  progress.records[number] = theirs
  put_save(tab, json.encode(progress), is_heard: false)
  tab.click(button_for(move))
  if number == 1 { model = Model { days: 8 } } else { model.make(move) }
  expect saved_progress(tab).records.get(number) == theirs
  expect saved_progress(tab).records[1].months[0].days == model.days
  expect tab.has_text(css(".news"), "Another tab") == (number == 1)
  check_page(tab, model)
}

test "the best calendar doesn't replace one that its tab hasn't seen either" {
  tab = open_tab("/")
  press_keys(tab, "wds")
  tab.click("Start over")
  var progress = saved_progress(tab)
  progress.records[1].months[0].days = 8
  put_save(tab, json.encode(progress), is_heard: false)
  tab.click("Best calendar")
  expect saved_progress(tab) == progress and tab.has_text(css(".news"), "Another tab")
  expect tab.is_disabled("Undo") and not tab.is_visible("Receive your tablet")
  tab.click("Best calendar")
  expect tab.is_visible("Receive your tablet")
}

test "clearing reaches another tab, and doesn't replace a calendar that its own hasn't seen" {
  (tab, twin) = (open_tab("/"), open_tab("/"))
  press_keys(twin, "wdwdw")
  press_keys(tab, "ddc")
  expect decrees(twin) == "2 decrees" and twin.is_disabled("Clear from here")
  expect twin.is_disabled("Undo") and tab.is_enabled("Undo")
  var progress = saved_progress(tab)
  progress.records[1].months[7].days = 8
  put_save(tab, json.encode(progress), is_heard: false)
  press_keys(tab, "ac")
  expect saved_progress(tab) == progress and tab.has_text(css(".news"), "Another tab")
  expect tab.is_disabled("Undo")
  tab.press("c")
  expect news(tab) == "3 decrees are repealed, from Reed I on."
}
