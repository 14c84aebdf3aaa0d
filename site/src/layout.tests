// Where things are on the page, which takes Chromium.
import random
import test_tabs { BoundingBox, BrowserTab, css, open_tab, wait }
import ./atlas { world_at }
import ./helpers { decrees, heading, key_for, news, open_world, pin, press_keys, travel }
import ./words { occasion_title }

with test_tabs

const tools: List<Text> = ["Undo", "Redo", "Start over", "Clear from here", "Best calendar", "Hint"]

fn open_sized(number: Int, size: (Int, Int)) -> BrowserTab {
  tab = open_world(number)
  tab.set_frame_rate(2)
  tab.resize(size.0, size.1)
  tab
}

// Where the six buttons are on the page, however far it's scrolled.
fn places(tab: BrowserTab) -> List<BoundingBox> {
  top = tab.bounding_box(css(".page")).y
  tab.bounding_boxes(css(".tools button")).map(box => BoundingBox { ..box, y: box.y - top })
}

// Presses a button, and a second later presses whatever is then on the same spot.
fn press_twice(tab: BrowserTab, label: Str) {
  tab.hover(label)
  for _ in 0..2 {
    tab.pointer_down()
    tab.pointer_up()
    wait(1s)
  }
}

test "a second press on the same spot finds the same button, through a finish and back" {
  set_time_limit(120s)
  tab = open_sized(1, each((360, 740), (390, 844), (1280, 800)))
  at_first = places(tab)
  press_keys(tab, "wds")
  press_twice(tab, "Undo")
  expect decrees(tab) == "0 decrees" and places(tab) == at_first
  press_twice(tab, "Redo")
  expect decrees(tab) == "2 decrees" and places(tab) == at_first
  expect tab.is_visible("Receive your tablet") and tab.count(css("#tablet")) == 0
  tab.click("Start over")
  expect places(tab) == at_first
  press_twice(tab, "Best calendar")
  expect decrees(tab) == "2 decrees" and places(tab) == at_first
  expect tab.texts(css(".tools button")) == tools
}

test "long news moves none of the buttons, and the desk grows to show it whole" {
  set_time_limit(120s)
  tab = open_sized(13, (360, 740))
  at_first = places(tab)
  var heights: List<F64> = [tab.bounding_box(css(".news")).height]
  for button in ["Lengthen", "Lengthen", "Undo", "Undo"] {
    tab.click(button)
    expect places(tab) == at_first
    (desk, text) = (tab.bounding_box(css(".desk")), tab.bounding_box(css(".news")))
    expect desk.y <= text.y and text.y + text.height <= desk.y + desk.height
    expect not tab.overflows_horizontally(css(".news"))
    heights.push(text.height)
  }

  // Only the first move's news takes three lines.
  expect heights[1] > heights[0] and decrees(tab) == "0 decrees"
}

fn finish_by_hints(tab: BrowserTab) {
  while not tab.is_visible("Receive your tablet") {
    tab.press("h")
    tab.press(key_for(news(tab)))
  }
}

// A page that gets shorter while it's scrolled to its end moves everything in the window, so this
// looks at the window too, for as long as any of the buttons is in it.
test "no move shifts the six buttons, on the page or in a window that's scrolled" {
  set_time_limit(240s)
  (number, size) = each(
    (1, (360, 740)),
    (1, (1280, 560)),
    (2, (320, 230)),
    (3, (320, 568)),
    (4, (740, 300)),
    (5, (1280, 800)),
    (13, (390, 844)),
  )
  tab = open_sized(number, size)
  at_first = places(tab)
  var rng = random.new(number)

  finish_by_hints(tab)
  expect places(tab) == at_first

  // The first keys go out of the finish and back, with a pin and without.
  others: List<Text> = ["w", "s", "e", "d", "p", "c", "ctrl+z", "ctrl+z", "ctrl+shift+z"]
  var keys: List<Text> = ["ctrl+z", "ctrl+shift+z", "p", "ctrl+z", "ctrl+z"]
  for _ in 0..20 { keys.push(others[rng.below(others.size)]) }
  for turn, key in keys {
    scroll = if turn < 5 { 2000.0 } else { [-300.0, 80.0, 2000.0][rng.below(3)] }
    tab.scroll_by(css(".chooser h3"), 0.0, scroll)
    before = tab.bounding_boxes(css(".tools button"))
    tab.press(key)
    expect places(tab) == at_first
    if before.any(box => box.y + box.height > 0.0) {
      expect tab.bounding_boxes(css(".tools button")) == before
    }
  }

  for button in ["Lengthen", "Start over", "Best calendar"] {
    if tab.is_enabled(button) { tab.click(button) }
    expect places(tab) == at_first
  }
}

test "the notice of a failed save is in the window, and its coming and going shifts no button" {
  set_time_limit(120s)
  size = each((360, 740), (320, 230), (1280, 800))
  tab = open_sized(1, size)
  tab.hover("Hint")
  before = tab.bounding_boxes(css(".tools button"))
  tab.set_storage_full(true)
  tab.press("e")
  notice = tab.bounding_box(css(".unsaved"))
  expect notice.y > 0.0 and notice.y + notice.height <= F64(size.1)
  expect tab.bounding_boxes(css(".tools button")) == before
  expect not tab.overflows_horizontally(css("html"))
  tab.set_storage_full(false)
  tab.press("e")
  expect tab.count(css(".unsaved")) == 0 and tab.bounding_boxes(css(".tools button")) == before
}

// Scrolls the page until the element's foot is just above the window's, if it goes that far.
fn scroll_to_foot(tab: BrowserTab, target: Str, window_height: Int) {
  tab.hover(css(".chooser h3"))
  box = tab.bounding_box(target)
  tab.scroll_by(css(".chooser h3"), 0.0, box.y + box.height + 2.0 - F64(window_height))
}

// Each of the world's festivals can be brought whole into the window, clear of the desk, and
// picked.
fn check_festivals_show(number: Int, size: (Int, Int)) {
  tab = open_sized(number, size)
  for occasion in world_at(number).occasions() {
    button = css(".year[aria-label^='{occasion_title(occasion)}:']")
    scroll_to_foot(tab, button, size.1)
    box = tab.bounding_box(button)
    expect box.y >= 0.0 and box.y + box.height <= F64(size.1)
    expect not box.overlaps(tab.bounding_box(css(".desk")))
    tab.click(button)
    expect tab.attribute(button, "aria-pressed") == "true"
  }
}

fn desk_stays_in_view(size: (Int, Int)) -> Bool {
  tab = open_sized(6, size)
  tab.scroll_by(css(".chooser h3"), 0.0, 5000.0)
  desk = tab.bounding_box(css(".desk"))
  desk.y >= 0.0 and desk.y + desk.height <= F64(size.1)
}

test "in a short window the desk scrolls away, and all of World 6's festivals can be picked" {
  set_time_limit(120s)
  size = each((320, 230), (740, 300))
  check_festivals_show(6, size)
  expect not desk_stays_in_view(size)
}

test "on an upright phone the desk stays in view while the festivals are scrolled" {
  set_time_limit(120s)
  expect desk_stays_in_view((360, 740))
}

test "at any size, nothing hides a festival for good, and the desk stays only from 480 pixels up" {
  set_time_limit(240s)
  size = (each(320, 1280), each(200, 479, 480))
  check_festivals_show(5, size)
  expect desk_stays_in_view(size) == (size.1 >= 480)
}

test "months and festivals can be picked on the spiral, on a desktop and on a phone" {
  set_time_limit(120s)
  tab = open_tab("/")
  (width, height) = each((1366, 768), (360, 740))
  tab.resize(width, height)
  travel(tab, 6)
  tab.click(css("[aria-label='Blaze III'] text"))
  expect heading(tab) == "Blaze III 12 days"
  wait(1s)
  tab.click(css("[aria-label='Wool Fair IV'] .token"))
  expect heading(tab) == "Blaze IV 12 days"
  expect not tab.overflows_horizontally(css("html"))
  expect not tab.bounding_box(css(".stage")).overlaps(tab.bounding_box(css(".desk")))
}

test "on a phone Clear from here is beside Start over, and all six buttons fit" {
  set_time_limit(120s)
  tab = open_tab("/")
  tab.resize(360, 740)
  press_keys(tab, "wds")
  (left, right) = (tab.bounding_box("Start over"), tab.bounding_box("Clear from here"))
  expect left.y == right.y and not left.overlaps(right)
  for label in tools {
    box = tab.bounding_box(label)
    expect box.x >= 0.0 and box.x + box.width <= 360.0
  }

  tab.click("Clear from here")
  expect decrees(tab) == "1 decree" and not tab.overflows_horizontally(css("html"))
}

test "the reach and Pin are easy to read and to press on a phone" {
  set_time_limit(120s)
  tab = open_world(6)
  tab.resize(360, 740)
  pin(tab, "First Furrow I")
  (line, button) = (tab.bounding_box(css(".reach")), tab.bounding_box("Unpin"))
  expect tab.texts(css(".reach")) == ["Within reach: no other gold day"]
  expect button.width >= 44.0 and button.height >= 44.0 and not line.overlaps(button)
  expect line.height >= 18.0 and not tab.overflows_horizontally(css("html"))
}
