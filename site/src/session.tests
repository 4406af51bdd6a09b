// Every test of how lines get into the box, and of what that keeps or offers back, goes here. Why
// some text is refused is in views/refusal.tests.
import random
import test_tabs { BrowserTab, css, open_tab }
import ./samples { mine, molniya_with, station_with }
import ./views/helpers {
  box, field_slider, lap_slider, number, on_ruler, open_station, open_with, passes, rename,
  set_site, show_time, time_box, time_shown,
}

with test_tabs

fn offers(tab: BrowserTab) -> Int { tab.count(css(".toast")) }

// Pasting, the examples and Clear.

test "an example replaces what was typed, and Clear empties the box" {
  tab = open_tab("/")
  tab.type(box, "half a")
  tab.click("GPS")
  expect tab.value(box) == Example.gps.text()
  tab.click("Clear")
  expect tab.value(box) == "" and tab.is_focused(box)
  expect tab.count(css(".ruler")) == 0
}

test "a set that's pasted replaces the last, whether or not the box has the focus" {
  tab = open_tab("/")
  tab.paste(css("h1"), Example.gps.text())
  expect tab.value(box) == Example.gps.text()
  tab.paste(box, Example.polar.text())
  expect tab.value(box) == Example.polar.text()
}

test "the lines can also be pasted one at a time" {
  text = Example.gps.text()
  tab = open_tab("/")
  tab.click("Clear")
  tab.paste(box, "{text.lines()[1]}\n")
  expect tab.is_visible(
    "There’s only one line of elements. A set has two, which begin with 1 and 2."
  )
  tab.paste(box, text.lines()[2])
  expect tab.is_visible("Satellite 28129")
}

test "lines that end in a carriage return alone are read as the box shows them" {
  tab = open_tab("/")
  tab.paste(css("h1"), Example.gps.text().replace("\n", "\r"))
  expect tab.texts(css(".verdict")) == [] and tab.is_visible("NAVSTAR 53")
}

test "a set is pasted the same anywhere on the page, however its lines end" {
  set_time_limit(120s)

  endings: List<Text> = ["\n", "\r\n", "\r"]
  lines = Example.gps.text().lines()
  target = each(css("h1"), css("textarea"))
  tab = open_tab("/")
  for first in endings {
    for second in endings {
      tab.click("Molniya")
      tab.paste(target, "{lines[0]}{first}{lines[1]}{second}{lines[2]}")
      expect tab.texts(css(".viewer h2")) == ["NAVSTAR 53"]
      expect tab.value(box) == Example.gps.text()
    }
  }
}

test "the same example again returns to the epoch, but only other text resets the picture's view" {
  tab = open_station()
  unzoomed = number(tab, ".globe", "r")
  show_time(tab, "2008-09-23 12:00")
  tab.click("Zoom in")
  zoomed = number(tab, ".globe", "r")
  tab.click("Space station")
  expect time_shown(tab) == ["2008-09-20 12:25:40 UTC", "at the epoch"]
    and tab.value(time_box) == ""
  expect zoomed > unzoomed and number(tab, ".globe", "r") == zoomed and offers(tab) == 0
  tab.paste(box, mine())
  expect number(tab, ".globe", "r") == unzoomed and tab.is_disabled("Reset view")
}

// What typing in the box keeps, and what it starts afresh.

fn open_at_second_pass() -> BrowserTab {
  tab = open_with(mine())
  set_site(tab, "40.7", "-74")
  show_time(tab, "2008-09-23 12:00")
  expect passes(tab).size == 16
  tab.click("Pass 2")
  tab
}

fn press_keys(tab: BrowserTab, keys: Str) {
  tab.focus(box)
  for key in keys.words() { tab.press(key) }
}

test "a trailing space or a new name keeps the time and the pass, and a new digit doesn't" {
  set_time_limit(120s)

  tab = open_at_second_pass()
  press_keys(tab, "ctrl+end space")
  rename(tab, "OURS")
  expect tab.value(box) == "{mine().replace("MINE", "OURS")} " and tab.is_visible("OURS")
  expect time_shown(tab)[0] == "2008-09-24 00:13:27 UTC"
  expect tab.value(time_box) == "2008-09-23 12:00" and tab.count(css(".toast")) == 0
  expect tab.texts(css(".passes [aria-current=true]")) == ["Pass 2"]

  press_keys(tab, "ctrl+end home {"right ".repeat(15)} shift+right 7")
  expect on_ruler(tab, "inclination") == "51.6417°"
  expect time_shown(tab)[1] == "at the epoch" and tab.value(time_box) == ""
}

// All that someone can have chosen, and what follows from it.
fn place(tab: BrowserTab) -> List<Text> {
  tab.texts(css(".when, .passes h2, .count, [aria-current=true], .restored, .figure, .toast"))
    + [tab.value(time_box), tab.value(lap_slider)]
    + [tab.attribute(css(".land"), "d") else "", tab.attribute(css(".track"), "d") else ""]
}

fn open_partway_through_a_lap() -> BrowserTab {
  tab = open_at_second_pass()
  tab.type(field_slider, "104")
  _ = passes(tab)
  tab.type(lap_slider, "90")
  tab
}

test "no typing around the two lines moves anything, or starts a search" {
  set_time_limit(120s)

  tab = open_partway_through_a_lap()
  tab.click("Zoom in")
  before = place(tab)
  for keys in [
    "ctrl+end space space backspace",
    "ctrl+end enter enter space",
    "ctrl+home down end space enter",
    "ctrl+home shift+end delete",
    "ctrl+home delete",
    "ctrl+home enter up 0 space 2 5 5 4 4 ctrl+z",
    "ctrl+home enter space",
  ] {
    text = tab.value(box)
    always(() => not tab.is_visible("Searching…"), () => press_keys(tab, keys))
    expect tab.value(box) != text and place(tab) == before
  }
}

test "nor does a line too many, once it's gone, and a slider's changes are still safe meanwhile" {
  set_time_limit(120s)

  tab = open_partway_through_a_lap()
  before = place(tab)
  press_keys(tab, "ctrl+end enter x")
  expect tab.count(css(".verdict")) == 1
  press_keys(tab, "backspace")
  _ = passes(tab)
  expect place(tab) == before

  press_keys(tab, "x")
  tab.click("GPS")
  tab.click("Bring them back")
  press_keys(tab, "ctrl+end backspace")
  expect on_ruler(tab, "inclination") == "52.0000°"
}

test "an edit of either line, or a paste of the same two, starts afresh and offers the changes back" {
  set_time_limit(120s)

  tab = open_partway_through_a_lap()
  match each("line 1", "line 2", "paste") {
    "line 1" => press_keys(tab, "ctrl+home down space backspace")
    "line 2" => press_keys(tab, "ctrl+end backspace 7")
    else => tab.paste(box, mine())
  }

  expect tab.value(box) == mine() and tab.is_disabled("Undo changes")
  expect time_shown(tab)[1] == "at the epoch" and tab.value(time_box) == ""
  tab.click("Bring them back")
  expect on_ruler(tab, "inclination") == "52.0000°"
}

// Bring them back.

type Edit = name_alone | edited_lines | slider | edited_lines_and_slider
type Upset = word_on_page | line_on_page | set_on_page | set_in_box | example | clear

fn make(tab: BrowserTab, made: Edit) {
  if made == :name_alone { tab.type(box, "MY OWN\n") }
  if made is :edited_lines | :edited_lines_and_slider {
    tab.type(box, station_with("51.6416", "51.6461"))
  }

  if made is :slider | :edited_lines_and_slider { tab.type(field_slider, "19") }
}

fn cause(tab: BrowserTab, upset: Upset) {
  other = Example.gps.text()
  match upset {
    :word_on_page => tab.paste(css("h1"), "hello")
    :line_on_page => tab.paste(css("h1"), other.lines()[2])
    :set_on_page => tab.paste(css("h1"), other)
    :set_in_box => tab.paste(box, other)
    :example => tab.click("GPS")
    :clear => tab.click("Clear")
  }
}

fn shown(tab: BrowserTab) -> List<Text> { [tab.value(box)] + tab.texts(css(".ruler .restored")) }

test "whatever someone has made can be brought back, however it was replaced" {
  set_time_limit(120s)

  tab = open_tab("/")
  make(tab, Edit.all[each(0..Edit.all.size)])
  before = shown(tab)
  cause(tab, Upset.all[each(0..Upset.all.size)])
  expect shown(tab) != before
  tab.click("Bring them back")
  expect shown(tab) == before
}

test "a stray paste doesn't lose lines that were edited by hand" {
  edited = molniya_with("MOLNIYA 2-14", "MY OWN")
  tab = open_tab("/")
  tab.type(box, edited)
  tab.paste(css("h1"), "hello")
  tab.click("Bring them back")
  expect tab.value(box) == edited
}

test "a slider's changes can be brought back after the box is typed over" {
  tab = open_tab("/")
  make(tab, :slider)
  before = shown(tab)
  tab.type(box, "A{tab.value(box)}")
  tab.click("Bring them back")
  expect shown(tab) == before
}

test "a second mistake doesn't take away the way back from the first" {
  tab = open_tab("/")
  make(tab, :edited_lines_and_slider)
  before = shown(tab)
  cause(tab, :word_on_page)
  cause(tab, :example)

  // F8 goes to the newest toast's button.
  tab.press("F8")
  tab.press("enter")
  expect tab.value(box) == "hello"
  tab.click("Bring them back")
  expect shown(tab) == before
}

test "nothing is offered back if nothing was lost" {
  tab = open_tab("/")
  for upset in [Upset.example, Upset.clear, Upset.word_on_page, Upset.word_on_page] {
    cause(tab, upset)
  }

  make(tab, :edited_lines)
  expect not tab.is_visible("Bring them back")
}

test "Bring them back offers a slider's change back in its turn" {
  tab = open_with(mine())
  tab.click("GPS")
  tab.type(field_slider, "180")
  tab.click("Bring them back")
  expect tab.value(box) == mine() and offers(tab) == 1
  tab.click("Bring them back")
  expect tab.value(box) == Example.gps.text() and tab.texts(css(".label.lit")) == ["i = 90.00°"]
  tab.click("Bring them back")
  expect tab.value(box) == mine() and tab.texts(css(".label.lit")) == ["i = 51.64°"]
}

test "Bring them back offers edited lines back in their turn" {
  set_time_limit(120s)

  tab = open_with(mine())
  tab.click("Clear")
  tab.paste(box, Example.vanguard.text())
  rename(tab, "EDITED")
  tab.click("Bring them back")
  expect tab.value(box) == mine() and offers(tab) == 1
  tab.click("Bring them back")
  expect tab.value(box) == Example.vanguard.text().replace("VANGUARD 1", "EDITED")
}

test "Bring them back doesn't offer an untouched example or an empty box" {
  tab = open_with(mine())
  tab.click(each("GPS", "Clear"))
  tab.click("Bring them back")
  expect tab.value(box) == mine() and offers(tab) == 0
}

// Whether there's nothing but an untouched example or an empty box.
fn has_nothing_to_lose(tab: BrowserTab) -> Bool {
  text = tab.value(box)
  not tab.texts(css(".viewer h2")).any(name => name.ends_with("(altered)"))
    and (text.is_blank() or Example.all.any(example => example.text() == text))
}

test "in any run of pastes and presses, just the work that's replaced is offered back, as it was" {
  set_time_limit(120s)

  var draws = random.new(each(1, 2, 3))
  var offered = List<List<Text>>()  // The newest is first, as its toast is.
  tab = open_tab("/")
  for _ in 0..40 {
    if draws.below(3) == 0 and tab.count(css(".what-if")) == 1 {
      tab.type(field_slider, "{draws.below(2)}")
    }

    (before, is_work) = (shown(tab), not has_nothing_to_lose(tab))
    if draws.below(2) == 0 and not offered.is_empty() {
      index = draws.below(offered.size)
      tab.click(css(".toast:nth-child({index + 1}) button", text: "Bring them back"))
      expect shown(tab) == offered.remove(index)
    } else if draws.below(3) == 0 {
      tab.paste(box, mine())
    } else {
      cause(tab, Upset.all[draws.below(Upset.all.size)])
    }

    if is_work and shown(tab) != before { offered.insert(0, before) }
    expect offers(tab) == offered.size
  }
}
