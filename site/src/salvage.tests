// Opens saves that have been damaged.
import json
import test_tabs { open_tab }
import ./atlas { WorldNumber, custom_at, world_at }
import ./calendar { Calendar }
import ./helpers {
  advised_finish, altered_save, decrees, finish_in_three, is_pinned, news, open_save, open_world,
  pin, press_keys, put_save, saved_progress, saved_text, seals_of, travel, unread_text,
}
import ./progress { Pin, Progress, Record }

with test_tabs

const warning = "Some of your saved progress couldn’t be read."

// Opens a damaged save, and checks that it's reported until a move sets it aside.
fn check_reported(text: Str, world: Int, seals: [Int]) {
  tab = open_save(text)
  expect news(tab) == warning and tab.is_visible("World {world}") and decrees(tab) == "0 decrees"
  expect seals_of(tab, [1, 2]) == seals
  tab.click("Lengthen")
  expect tab.is_visible("World {world}") and decrees(tab) == "1 decree"
  expect unread_text(tab) == text
  tab.reload()
  expect news(tab).starts_with("Pick a month") and seals_of(tab, [1, 2]) == seals
  expect unread_text(tab) == text
}

test "a damaged entry costs only its own world, and the keeper is told until a move is saved" {
  text = `{"last_world":2,"records":[[1,{"best":2}],[2,{"best":6}],[3,{"months":[{"days":"x"}]}]]}`
  tab = open_save(text)
  expect tab.is_visible("World 2") and news(tab) == warning
  expect seals_of(tab, [1, 2, 3]) == [3, 2, 0]
  tab.click("Lengthen")
  tab.reload()
  expect decrees(tab) == "1 decree" and seals_of(tab, [1, 2, 3]) == [3, 2, 0]
  expect not tab.is_visible(warning) and unread_text(tab) == text
}

test "a last world that can't be read means the first, and costs nothing else" {
  last_world = each("61", "0", `"2"`, "null", "2.5", "[]")
  tab = open_save(`{"last_world":` + last_world + `,"records":[[1,{"best":2}]]}`)
  expect tab.is_visible("World 1") and tab.is_visible(warning) and seals_of(tab, [1]) == [3]
}

test "a save whose only part is damaged gives a fresh calendar" {
  check_reported(each(`{"last_world":61}`, `{"records":[[1,{"months":[{"days":3}]}]]}`), 1, [0, 0])
}

test "text that isn't a save starts afresh, and is set aside" {
  text = each("nonsense", "", "null", "[]", `{"records":7}`, `{"records":[[1,{"best":2}]`)
  check_reported(text, 1, [0, 0])
}

// The keeper has finished the world in the fewest decrees, and started over.
fn played(number: WorldNumber) -> Record {
  world = world_at(number)
  (plain, best) = (Calendar(world.custom()), advised_finish(world))
  Record { months: plain.months, best: best.decree_count(), best_months: best.months }
}

// Ways for a world's entry to become unreadable, which leave the save as JSON.
fn damaged_forms(number: Int, record: Record) -> List<Text> {
  body = json.encode(record)
  bodies: List<Text> = [
    "null",
    body.replace(`"days":`, `"dais":`),
    body.replace(`"days":`, `"days":9`),
    body.replace(`"best":`, `"best":0.`),
    body.replace(`"best":`, `"best":1e999`),
    body.replace(`"best":`, `"best":99999999999999999999`),
    body.replace(`"best":`, `"best":3,"best":`),
    body.replace(`"best_months":[`, `"best_months":["x",`),
    `{"months":` + "[".repeat(300) + "]".repeat(300) + "}",
  ]
  shapes: List<Text> = ["null", "[]", "[{number}]", body, "[{number},{body},1]", "[null,{body}]"]

  // The last takes the number of World 4, whose calendar is of another size.
  bodies.map(it => "[{number},{it}]") + shapes + ["[4,{body}]"]
}

// A save of the first four worlds in which one entry is damaged, with what should be left of it.
fn each_damaged_save() -> (Text, Map<Int, Record>) {
  var records = Map.of([1, 2, 3, 4], number => (number, played(number)))
  var entries = records.map((number, record) => json.encode((number, record)))
  victim = each(1, 2, 3)
  forms = damaged_forms(victim, records[victim])
  entries[victim - 1] = forms[each(0..forms.size)]
  if victim == 3 { entries.reverse() }
  _ = records.swap_remove(victim)
  (`{"last_world":4,"records":[` + entries.join(",") + "]}", records)
}

test "no damage to one entry costs another world its calendar, best calendar or seals" {
  set_time_limit(240s)
  (text, records) = each_damaged_save()
  tab = open_save(text)
  expect tab.is_visible("World 4") and tab.is_visible(warning)
  expect seals_of(tab, [1, 2, 3, 4]) == [1, 2, 3, 4].map(it => if records.has(it) { 3 } else { 0 })
  travel(tab, 5)
  expect saved_progress(tab) == Progress { last_world: 5, records }
  expect unread_text(tab) == text
}

test "damage that's done while the page is open costs no other world anything, heard of or not" {
  tab = open_world(2)
  text = `{"last_world":2,"records":[[3,"x"],` + json.encode((1, played(1))) + "]}"
  put_save(tab, text, is_heard: each(true, false))
  for button in ["Lengthen", "Lengthen"] { tab.click(button) }
  tab.reload()
  expect decrees(tab) == "2 decrees" and seals_of(tab, [1]) == [3]
  expect unread_text(tab) == text
  travel(tab, 1)
  tab.click("Best calendar")
  expect tab.is_visible("Receive your tablet")
}

test "a best calendar that doesn't fit or doesn't finish counts as none, with no warning" {
  months = each(`{"days":11},{"days":9}`, `{"days":11}` + `,{"days":10}`.repeat(7))
  tab = open_save(`{"records":[[1,{"best":3,"best_months":[` + months + "]}]]}")
  expect not tab.is_visible(warning) and tab.is_disabled("Best calendar")
  expect seals_of(tab, [1]) == [2]
  finish_in_three(tab)
  expect tab.is_disabled("Best calendar") and unread_text(tab) is none
}

test "a stray character in one entry costs only its own world" {
  tab = open_save(`{"last_world":2,"records":[[1,{"best":2}],[3,{"best:4}],[2,{"best":6}]]}`)
  expect tab.is_visible("World 2") and tab.is_visible(warning)
  expect seals_of(tab, [1, 2, 3]) == [3, 2, 0]
}

test "pins outlast a stray character in another world's entry" {
  tab = open_tab("/")
  pin(tab, "Night of Lanterns II")
  put_save(tab, altered_save(tab, `"records":[`, `"records":[[3,{"best:4}],`))
  tab.reload()
  expect news(tab).starts_with("Some of your saved") and is_pinned(tab, "Night of Lanterns II")
}

test "no character that's lost or changed in one entry costs another world anything" {
  set_time_limit(120s)
  whole = Progress { last_world: 3, records: Map.of([1, 2, 3], number => (number, played(number))) }
  text = json.encode(whole)
  victim = each(1, 2, 3)
  entry = json.encode((victim, whole.records[victim]))
  start = text.find_bytes(entry) else panic("the entry is missing")
  for at in start..start + entry.size {
    for stray in ["", "x", `"`, ",", "[", "]", `{`, "}"] {
      found = read_save(text[..at] + stray + text[at + 1..]) else Progress {}
      expect whole.records.all(
        (number, record) => number == victim or found.records.get(number) == record
      )
      expect found.last_world == 3
    }
  }
}

test "a save that's been laid out by hand is salvaged too" {
  tab = open_save(
    `{ "records": [ [3, {"best": 4, "best": 5}], [1, {"best": 2}] ], "last_world": 2 }`
  )
  expect tab.is_visible("World 2") and tab.is_visible(warning) and seals_of(tab, [1, 3]) == [3, 0]
}

test "a name that the page has never written is damage, and costs only what it named" {
  set_time_limit(120s)
  (text, world, seals) = each(
    (`{"last_world":2,"recordz":[[1,{"best":2}],[2,{"best":6}]]}`, 2, [0, 0]),
    (`{"score":10}`, 1, [0, 0]),
    (`{"last_worlx":2,"records":[[1,{"best":2}],[2,{"best":6}]]}`, 1, [3, 2]),
    (`{"last_world":2,"records":[[1,{"monthz":[],"best":2}],[2,{"best":6}]]}`, 2, [3, 2]),
  )
  check_reported(text, world, seals)
}

test "a present calendar that doesn't fit its world is damage, even if that world isn't played" {
  tab = open_world(2)
  press_keys(tab, "ww")
  travel(tab, 1)
  damaged = altered_save(tab, `"days":12`, `"days":13`)
  tab.close()
  check_reported(damaged, 1, [0, 0])
  next = open_tab("/")
  travel(next, 2)
  expect decrees(next) == "0 decrees"
}

test "an entry whose number is no world's is damage, which a move sets aside and a hint doesn't" {
  text = `{"records":[[61,{"best":2}],[1,{"best":2}]]}`
  tab = open_save(text)
  expect news(tab) == warning and seals_of(tab, [1]) == [3]
  tab.click("Hint")
  expect saved_text(tab) == text and unread_text(tab) is none
  tab.click("Lengthen")
  expect unread_text(tab) == text
  tab.reload()
  expect news(tab).starts_with("Pick a month")
}

test "a part that's only missing isn't damage" {
  tab = open_save(`{"last_world":2,"records":[[1,{"best":2}],[2,{"best":6}]]}`)
  expect tab.is_visible("World 2") and news(tab).starts_with("Pick a month")
  tab.click("Lengthen")
  tab.reload()
  expect news(tab).starts_with("Pick a month") and unread_text(tab) is none
  expect seals_of(tab, [1, 2]) == [3, 2]
}

// All that a keeper can see of a save's first worlds, and of World 13's result.
fn shown(progress: Progress) -> Text {
  worlds = [1, 2, 3].map(number => {
    world = world_at(number)
    position = progress.position(number, world)
    best_months = progress.best_calendar(number, world)?.months
    json.encode(
      (position.calendar.months, position.pins.size, best_months, progress.best_result(number))
    )
  })

  "{progress.last_world} {worlds.join(" ")} {progress.best_result(13) else 0}"
}

test "whichever character is changed, the save is called damaged unless all of it is still used" {
  set_time_limit(120s)
  pinned = Record { ..played(1), pins: [Pin { feast: "lanterns", year: 1 }] }
  records = [(1, pinned), (2, played(2)), (13, Record { best: 15 })]
  sound = json.encode(Progress { last_world: 2, records: Map.of(records, it => it) })
  expect not is_damaged(sound)
  stray = each("", "z", "1", "3", "9")
  for at in 0..sound.size {
    text = sound[..at] + stray + sound[at + 1..]
    found = read_save(text) else Progress {}
    is_all_used = json.encode(found) == text and found.records.all((key, record) => {
      number = WorldNumber.of(key) else return false
      record.months.is_empty() or found.calendar(number, custom_at(number)).months == record.months
    })

    expect is_damaged(text) == not is_all_used

    // The next save is sound, and noticing damage costs nothing that can still be read.
    expect not is_damaged(json.encode(found))
    if json.try_decode<Progress>(text) is some(readable) { expect shown(found) == shown(readable) }
  }
}
