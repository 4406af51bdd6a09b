// Zooming the picture. `scroll_by` doesn't pass on a key that's held, so Ctrl and the wheel are
// tried in test/screen.py.
import test_tabs { BrowserTab, css, open_tab }
import ./helpers { is_satellite_at, number }

with test_tabs

fn picture() -> Text { css(".space") }

fn frame() -> Text { css(".viewer") }

fn globe(tab: BrowserTab) -> F64 { number(tab, ".globe", "r") }

fn is_unturned(tab: BrowserTab) -> Bool { is_satellite_at(tab, 8635.6, -4918.8) }

// Moves two fingers from so many pixels apart to so many. They're placed by the picture's frame,
// since the picture's own coordinates shift under them.
fn pinch(tab: BrowserTab, from: F64, to: F64) {
  tab.finger_down(frame(), 400.0 - from / 2.0, 250.0, finger: 1)
  tab.finger_down(frame(), 400.0 + from / 2.0, 250.0, finger: 2)
  tab.finger_move(frame(), 400.0 - to / 2.0, 250.0, finger: 1)
  tab.finger_move(frame(), 400.0 + to / 2.0, 250.0, finger: 2)
}

fn lift_fingers(tab: BrowserTab) {
  tab.finger_up(finger: 1)
  tab.finger_up(finger: 2)
}

test "a pinch zooms by as much as the fingers spread or close" {
  set_time_limit(120s)

  tab = open_tab("/")
  before = globe(tab)
  pinch(tab, from: 100.0, to: 300.0)
  lift_fingers(tab)
  expect (globe(tab) / before).is_near(3.0, 0.001)
  expect is_unturned(tab)
  pinch(tab, from: 300.0, to: 150.0)
  lift_fingers(tab)
  expect (globe(tab) / before).is_near(1.5, 0.001)
  expect is_unturned(tab)
}

test "once a pinch has ended or been interrupted, one finger turns and doesn't zoom" {
  set_time_limit(120s)

  tab = open_tab("/")
  pinch(tab, from: 100.0, to: 200.0)
  if each(false, true) { tab.cancel_touch() } else { lift_fingers(tab) }
  zoomed = globe(tab)

  // This is 100 pixels right and 40 down, like the mouse's drag in viewer.tests.
  tab.finger_down(frame(), 400.0, 250.0, finger: 3)
  tab.finger_move(frame(), 500.0, 290.0, finger: 3)
  tab.finger_up(finger: 3)
  expect globe(tab) == zoomed and is_satellite_at(tab, 14110.1, -3076.1)
}

test "the wheel by itself scrolls the page, and leaves the picture alone" {
  set_time_limit(120s)

  tab = open_tab("/")
  tab.hover(picture())
  (before, top) = (globe(tab), tab.bounding_box(picture()).y)
  tab.scroll_by(picture(), 0.0, 50.0)
  expect tab.bounding_box(picture()).y == top - 50.0
  expect globe(tab) == before and is_unturned(tab)
}

test "plus and minus zoom too" {
  tab = open_tab("/")
  before = globe(tab)
  tab.press_in(picture(), "+")
  expect globe(tab) > before and is_unturned(tab)
  tab.press_in(picture(), "-")
  expect (globe(tab) / before).is_near(1.0, 0.001)
}
