// Plays while the browser's storage is full, and after there's room again.
import random
import test_tabs { BrowserTab, css, open_tab }
import ./atlas { custom_at, world_at }
import ./helpers {
  altered_save, choose_month, decrees, heading, news, pin, press_keys, put_save, saved_progress,
  saved_text, seals_of, travel, unread_text,
}
import ./progress { Progress }

with test_tabs

fn says_unsaved(tab: BrowserTab) -> Bool {
  tab.screen().contains("Your changes couldn't be saved on this device.")
}

test "the page says so after each move that isn't saved, and then saves them all" {
  tab = open_tab("/")
  tab.set_storage_full(true)
  tab.click("Lengthen")
  expect says_unsaved(tab)
  press_keys(tab, "ds")
  expect says_unsaved(tab) and decrees(tab) == "2 decrees"
  tab.set_storage_full(false)
  choose_month(tab, 7)
  tab.click("Shorten")
  expect not says_unsaved(tab)
  tab.reload()
  expect decrees(tab) == "3 decrees" and seals_of(tab, [1]) == [3]
  tab.click("Best calendar")
  expect decrees(tab) == "2 decrees"
}

test "a tab that couldn't save does so once there's room, though another has saved first" {
  (first, second) = (open_tab("/"), open_tab("/"))
  first.set_storage_full(true)
  first.click("Lengthen")
  first.set_storage_full(false)
  travel(second, 2)
  second.click("Lengthen")
  press_keys(first, "ds")
  third = open_tab("/")
  expect third.is_visible("World 2") and decrees(third) == "1 decree"
  travel(third, 1)
  expect decrees(third) == "2 decrees" and seals_of(third, [1]) == [3]
}

test "another tab's calendar stands, but the finish that this tab couldn't save still counts" {
  (tab, is_heard) = (open_tab("/"), each(true, false))
  tab.set_storage_full(true)
  travel(tab, 2)
  tab.click("Lengthen")
  travel(tab, 1)
  press_keys(tab, "wds")
  tab.set_storage_full(false)
  theirs = `{"records":[[1,{"months":[{"days":8}` + `,{"days":10}`.repeat(7) + "]}]]}"
  put_save(tab, theirs, is_heard: is_heard)
  tab.click("Leap month")
  expect news(tab).starts_with("Another tab") == not is_heard and not says_unsaved(tab)
  tab.reload()
  expect heading(tab) == "Thaw I 8 days" and seals_of(tab, [1]) == [3]
  expect decrees(tab) == (if is_heard { "3 decrees" } else { "2 decrees" })
  tab.click("Best calendar")
  expect tab.is_visible("Receive your tablet")
  travel(tab, 2)
  expect decrees(tab) == "1 decree"
}

test "another tab's calendar replaces an unsaved one and its pins, and the notice awaits a save" {
  (first, second) = (open_tab("/"), open_tab("/"))
  first.set_storage_full(true)
  first.click("Lengthen")
  pin(first, "Night of Lanterns I")
  expect first.count(css(".year.pinned")) == 1
  first.set_storage_full(false)
  press_keys(second, "ss")
  expect heading(first) == "Thaw I 8 days" and first.count(css(".year.pinned")) == 0
  expect first.is_disabled("Undo") and says_unsaved(first)
  first.click("Lengthen")
  expect not says_unsaved(first)
  expect heading(first) == "Thaw I 9 days" and heading(second) == "Thaw I 9 days"
}

test "a visit that wasn't saved is saved later, unless another tab has made one since" {
  (first, second, has_visited) = (open_tab("/"), open_tab("/"), each(false, true))
  first.set_storage_full(true)
  travel(first, 2)
  expect says_unsaved(first)
  first.set_storage_full(false)
  if has_visited { travel(second, 3) } else { second.click("Lengthen") }
  first.click("Lengthen")
  expect open_tab("/").is_visible(if has_visited { "World 3" } else { "World 2" })
}

test "unsaved moves outlast clearing the storage to make room, and can still be undone" {
  tab = open_tab("/")
  tab.click("Lengthen")
  tab.set_storage_full(true)
  press_keys(tab, "dsp")
  tab.set_storage_full(false)
  put_save(tab, none)
  tab.click("Undo")
  tab.reload()
  expect decrees(tab) == "2 decrees" and seals_of(tab, [1]) == [3]
}

test "every kind of move is said not to be saved, and is saved with the next" {
  set_time_limit(120s)
  button =
    each("Leap month", "Pin", "Start over", "Clear from here", "Best calendar", "Undo", "Redo")
  tab = open_tab("/")
  press_keys(tab, "wdsdddddss")
  tab.click("Undo")
  tab.set_storage_full(true)
  tab.click(button)
  expect says_unsaved(tab)
  played = tab.texts(css(".tally, .year.pinned"))
  tab.set_storage_full(false)
  travel(tab, 2)
  expect not says_unsaved(tab)
  tab.reload()
  travel(tab, 1)
  expect tab.texts(css(".tally, .year.pinned")) == played
}

// Chromium gives a site this many characters, and its keys count too.
const quota = 5 * 1024 * 1024

test "a damaged save stays as it is until there's room to set it aside" {
  set_time_limit(120s)
  tab = open_tab("/")

  // This moves the test to Chromium, whose full storage still takes a shorter text.
  _ = tab.bounding_box("Undo")
  press_keys(tab, "wds")
  damaged = altered_save(tab, `"best":2`, `"best":x`)
  put_save(tab, damaged)
  tab.store(:local, "filler", "x".repeat(quota - damaged.size - 300))
  tab.reload()
  tab.click("Lengthen")
  expect saved_text(tab) == damaged
  expect decrees(tab) == "1 decree" and says_unsaved(tab)
  tab.store(:local, "filler", none)
  press_keys(tab, "ds")
  expect unread_text(tab) == damaged and not says_unsaved(tab)
  tab.reload()
  expect decrees(tab) == "2 decrees" and seals_of(tab, [1]) == [3]
}

// Which of three decrees stand: a longer Thaw I, a shorter Reed I and a longer last month.
data Plan { stand: List<Bool> = [false, false, false] }

fn Plan.decrees(self) -> Int { @stand.count(it => it) }

// What's saved, or what a tab has played and not yet saved. Only World 1 is ever finished.
data Work { plans: Map<Int, Plan> = Map(), finishes: List<Int> = [], visited: Int? = none }

data Keeper { world: Int = 1, unsaved: Work = Work {}, is_warned: Bool = false }

data Model {
  saved: Work = Work {},
  keepers: List<Keeper> = [Keeper {}, Keeper {}],
  is_full: Bool = false,
}

fn Work.plan(self, world: Int) -> Plan { @plans.get(world) else Plan {} }

fn Model.plan(self, who: Int) -> Plan {
  keeper = @keepers[who]
  keeper.unsaved.plans.get(keeper.world) else @saved.plan(keeper.world)
}

fn Model.save(edit self, who: Int) {
  @keepers[who].is_warned = @is_full
  if @is_full { return }
  work = replace(edit @keepers[who].unsaved, Work {})
  edit other = @keepers[1 - who].unsaved
  for world, plan in work.plans {
    if plan != @saved.plan(world) { _ = other.plans.swap_remove(world) }
    @saved.plans[world] = plan
  }

  @saved.finishes += work.finishes
  if work.visited is some(world) and world != (@saved.visited else 1) {
    (@saved.visited, other.visited) = (world, none)
  }
}

// Makes one of the three decrees, or takes it back.
fn Model.toggle(edit self, who: Int, tab: BrowserTab, which: Int) {
  var plan = @plan(who)
  edit keeper = @keepers[who]
  choose_month(tab, [0, 1, custom_at(keeper.world).month_count - 1][which])
  tab.press(if plan.stand[which] == (which == 1) { "w" } else { "s" })
  plan.stand[which] = not plan.stand[which]
  if keeper.world == 1 and plan.stand[0] and plan.stand[1] {
    keeper.unsaved.finishes.push(plan.decrees())
  }

  keeper.unsaved.plans[keeper.world] = plan
  @save(who)
}

fn check_storage(tab: BrowserTab, expected: Work) {
  found = if saved_text(tab) is none { Progress {} } else { saved_progress(tab) }
  expect found.last_world == (expected.visited else 1)
  expect found.best_result(1) == expected.finishes.min()
  expect found.best_calendar(1, world_at(1))?.decree_count() == expected.finishes.min()
  for world in [1, 2] {
    custom = custom_at(world)
    months = found.calendar(world, custom).months
    changed = [0, 1, months.size - 1].map(month => months[month].days != custom.month_days)
    expect changed == expected.plan(world).stand
  }
}

test "whatever two tabs do as storage fills and empties, each move is saved or said not to be" {
  set_time_limit(240s)
  tabs = [open_tab("/"), open_tab("/")]
  for tab in tabs { tab.set_frame_rate(2) }
  var model = Model {}, rng = random.new(each(1..=6))
  for turn in 0..50 {
    who = rng.below(2)
    tab = tabs[who]

    // It's full for the first turns and most others, so that there's much to catch up on.
    model.is_full = turn < 12 or rng.below(3) > 0
    tab.set_storage_full(model.is_full)
    match rng.below(16) {
      0 => {
        tab.reload()
        model.keepers[who] = Keeper { world: model.saved.visited else 1 }
      }
      1 | 2 => {
        world = 3 - model.keepers[who].world
        travel(tab, world)
        (model.keepers[who].world, model.keepers[who].unsaved.visited) = (world, world)
        model.save(who)
      }
      else => model.toggle(who, tab, rng.below(3))
    }

    check_storage(tab, model.saved)
    for index, each_tab in tabs {
      expect decrees(each_tab) == model.plan(index).decrees().with_noun("decree", "decrees")
      expect says_unsaved(each_tab) == model.keepers[index].is_warned
    }
  }
}
