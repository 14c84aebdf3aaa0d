// A world's best calendar, as the keeper meets it on the page.
import random
import test_tabs { BrowserTab, css, open_tab }
import ./helpers { choose_month, decrees, finish_in_three, open_save, press_keys, seals_of, travel }

with test_tabs

// Opens the tablet, and reads its seals and the months that decrees have changed.
fn tablet(tab: BrowserTab) -> (Int, List<Text>) {
  tab.click("Receive your tablet")
  found = (Int(tab.count(css(".stamp"))), tab.texts(css(".decreed .entry")))
  tab.click("Back to the spiral")
  found
}

test "a tablet outlasts starting over, a visit elsewhere and a reload" {
  tab = open_tab("/")
  expect tab.is_disabled("Best calendar")
  press_keys(tab, "wds")
  expect tab.is_visible("Best calendar") and tab.is_disabled("Best calendar")
  tab.click("Start over")
  travel(tab, 2)
  expect tab.is_disabled("Best calendar")
  tab.reload()
  travel(tab, 1)
  tab.click("Best calendar")
  expect decrees(tab) == "2 decrees" and tablet(tab) == (3, ["Thaw 11", "Reed 9"])
  tab.click("Undo")
  expect decrees(tab) == "0 decrees" and not tab.is_visible("Receive your tablet")
}

test "a better finish replaces the best calendar, and a worse one doesn't" {
  tab = open_tab("/")
  finish_in_three(tab)
  for button in ["Start over", "Best calendar"] { tab.click(button) }
  expect decrees(tab) == "3 decrees" and tablet(tab) == (2, ["Thaw 11", "Reed 9", "Leap 7"])
  press_keys(tab, "ddddee")
  expect decrees(tab) == "3 decrees"
  tab.click("Best calendar")
  expect decrees(tab) == "2 decrees" and tablet(tab) == (3, ["Thaw 11", "Reed 9"])
}

test "in a tie, the first finish stays the best" {
  tab = open_tab("/")
  press_keys(tab, "wds")
  tab.click("Start over")
  press_keys(tab, "awdds")
  expect tablet(tab) == (3, ["Thaw 11", "Sheaf 9"]) and tab.is_enabled("Best calendar")
  tab.click("Best calendar")
  expect tablet(tab) == (3, ["Thaw 11", "Reed 9"])
}

test "a finished calendar in an older save is its world's best" {
  months = `{"days":11},{"days":9}` + `,{"days":10}`.repeat(6)
  tab = open_save(`{"records":[[1,{"best":2,"months":[` + months + "]}]]}")
  expect tab.has_text(css(".news"), "Pick a month")
  tab.click("Start over")
  tab.reload()
  tab.click("Best calendar")
  expect tablet(tab) == (3, ["Thaw 11", "Reed 9"])
}

test "seals that were saved with no calendar stay, beside a worse best calendar" {
  tab = open_save(`{"records":[[1,{"best":2}]]}`)
  expect seals_of(tab, [1]) == [3] and tab.is_disabled("Best calendar")
  finish_in_three(tab)
  for button in ["Start over", "Best calendar"] { tab.click(button) }
  expect decrees(tab) == "3 decrees" and tablet(tab) == (2, ["Thaw 11", "Reed 9", "Leap 7"])
  expect seals_of(tab, [1]) == [3]
}

// The first world, with the lengths of its first three months and a leap month after Reed II.
data Plan { days: List<Int> = [10, 10, 10], has_leap: Bool = false }

// The lanterns need the full moons of days 14 and 53, which come before that leap month.
fn Plan.is_finished(self) -> Bool { @days[0] == 11 and @days.sum() == 30 }

fn Plan.decrees(self) -> Int {
  @days.sum(it => (it - 10).abs()) + (if @has_leap { 1 } else { 0 })
}

// Every calendar that the keeper has had, in order, of which the last is the present one.
data Model { plans: List<Plan> = [Plan {}] }

fn Model.present(self) -> Plan { @plans[@plans.size - 1] }

fn Model.best(self) -> Plan? {
  finishes = @plans.filter(plan => plan.is_finished())
  finishes.first_where(plan => finishes.all(other => plan.decrees() <= other.decrees()))
}

// Makes one decree after another, until the calendar is the one that's wanted.
fn Model.decree(edit self, tab: BrowserTab, wanted: Plan) {
  var plan = @present()
  if plan.has_leap != wanted.has_leap {
    choose_month(tab, 5)
    tab.press("e")
    plan.has_leap = wanted.has_leap
    @plans.push(plan)
  }

  for month in reverse 0..3 {
    while plan.days[month] != wanted.days[month] {
      is_short = plan.days[month] < wanted.days[month]
      choose_month(tab, month)
      tab.press(if is_short { "w" } else { "s" })
      plan.days[month] += if is_short { 1 } else { -1 }
      @plans.push(plan)
    }
  }
}

fn check_page(tab: BrowserTab, model: Model) {
  (present, best) = (model.present(), model.best())
  expect decrees(tab) == present.decrees().with_noun("decree", "decrees")
  expect tab.is_visible("Receive your tablet") == present.is_finished()
  expect tab.is_disabled("Best calendar") == (best is none or best == present)
}

test "whatever two tabs do, both offer the first of the finishes with the fewest decrees" {
  set_time_limit(240s)
  tabs = [open_tab("/"), open_tab("/")]
  for tab in tabs { tab.set_frame_rate(2) }
  var model = Model {}, rng = random.new(each(1, 2, 3))
  for turn in 0..30 {
    tab = tabs[rng.below(2)]
    match rng.below(8) {
      0 => tab.reload()
      1 => for number in [2, 1] { travel(tab, number) }
      2 if model.present() != Plan {} => {
        tab.click("Start over")
        model.plans.push(Plan {})
      }
      3 | 4 if model.best() is some(best) and best != model.present() => {
        before = model.present()
        tab.click("Best calendar")
        model.plans.push(best)
        if rng.below(2) == 0 {
          check_page(tab, model)
          tab.click("Undo")
          model.plans.push(before)
        }
      }
      else => {
        // The early finishes all have a needless leap month, so that there's something to beat.
        reed = 8 + rng.below(4)
        days: List<Int> = [11, reed, 19 - reed + rng.below(3) / 2]
        model.decree(tab, Plan { days, has_leap: turn < 15 or rng.below(2) == 0 })
      }
    }

    for each_tab in tabs { check_page(each_tab, model) }
  }
}
