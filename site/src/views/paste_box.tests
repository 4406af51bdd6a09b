// What typing in the box keeps, and what it starts afresh.
import test_tabs { BrowserTab, css, open_tab }
import ../samples { mine }
import ./helpers {
  box, field_slider, lap_slider, on_ruler, open_with, passes, rename, set_site, show_time, time_box,
  time_shown,
}

with test_tabs

fn open_at_second_pass() -> BrowserTab {
  tab = open_with(mine())
  set_site(tab, "40.7", "-74")
  show_time(tab, "2008-09-23 12:00")
  expect passes(tab).size == 16
  tab.click("Pass 2")
  tab
}

fn press_keys(tab: BrowserTab, keys: Str) {
  tab.focus(box)
  for key in keys.words() { tab.press(key) }
}

test "a trailing space or a new name keeps the time and the pass, and a new digit doesn't" {
  set_time_limit(120s)

  tab = open_at_second_pass()
  press_keys(tab, "ctrl+end space")
  rename(tab, "OURS")
  expect tab.value(box) == "{mine().replace("MINE", "OURS")} " and tab.is_visible("OURS")
  expect time_shown(tab)[0] == "2008-09-24 00:13:27 UTC"
  expect tab.value(time_box) == "2008-09-23 12:00" and tab.count(css(".toast")) == 0
  expect tab.texts(css(".passes [aria-current=true]")) == ["Pass 2"]

  press_keys(tab, "ctrl+end home {"right ".repeat(15)} shift+right 7")
  expect on_ruler(tab, "inclination") == "51.6417°"
  expect time_shown(tab)[1] == "at the epoch" and tab.value(time_box) == ""
}

// All that someone can have chosen, and what follows from it.
fn place(tab: BrowserTab) -> List<Text> {
  tab.texts(css(".when, .passes h2, .count, [aria-current=true], .restored, .figure, .toast"))
    + [tab.value(time_box), tab.value(lap_slider)]
    + [tab.attribute(css(".land"), "d") else "", tab.attribute(css(".track"), "d") else ""]
}

fn open_partway_through_a_lap() -> BrowserTab {
  tab = open_at_second_pass()
  tab.type(field_slider, "104")
  _ = passes(tab)
  tab.type(lap_slider, "90")
  tab
}

test "no typing around the two lines moves anything, or starts a search" {
  set_time_limit(120s)

  tab = open_partway_through_a_lap()
  tab.click("Zoom in")
  before = place(tab)
  for keys in [
    "ctrl+end space space backspace",
    "ctrl+end enter enter space",
    "ctrl+home down end space enter",
    "ctrl+home shift+end delete",
    "ctrl+home delete",
    "ctrl+home enter up 0 space 2 5 5 4 4 ctrl+z",
    "ctrl+home enter space",
  ] {
    text = tab.value(box)
    always(() => not tab.is_visible("Searching…"), () => press_keys(tab, keys))
    expect tab.value(box) != text and place(tab) == before
  }
}

test "nor does a line too many, once it's gone, and a slider's changes are still safe meanwhile" {
  set_time_limit(120s)

  tab = open_partway_through_a_lap()
  before = place(tab)
  press_keys(tab, "ctrl+end enter x")
  expect tab.count(css(".verdict")) == 1
  press_keys(tab, "backspace")
  _ = passes(tab)
  expect place(tab) == before

  press_keys(tab, "x")
  tab.click("GPS")
  tab.click("Bring them back")
  press_keys(tab, "ctrl+end backspace")
  expect on_ruler(tab, "inclination") == "52.0000°"
}

test "an edit of either line, or a paste of the same two, starts afresh and offers the changes back" {
  set_time_limit(120s)

  tab = open_partway_through_a_lap()
  match each("line 1", "line 2", "paste") {
    "line 1" => press_keys(tab, "ctrl+home down space backspace")
    "line 2" => press_keys(tab, "ctrl+end backspace 7")
    else => tab.paste(box, mine())
  }

  expect tab.value(box) == mine() and tab.is_disabled("Undo changes")
  expect time_shown(tab)[1] == "at the epoch" and tab.value(time_box) == ""
  tab.click("Bring them back")
  expect on_ruler(tab, "inclination") == "52.0000°"
}
