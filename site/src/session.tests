import random
import test_tabs { BrowserTab, css, open_tab }
import ./samples { mine, station_with }
import ./views/helpers { box, field_slider, open_with, rename }

with test_tabs

type Work = name_alone | edited_lines | slider | edited_lines_and_slider
type Upset = word_on_page | line_on_page | set_on_page | set_in_box | example | clear

fn make(tab: BrowserTab, work: Work) {
  if work == :name_alone { tab.type(box, "MY OWN\n") }
  if work is :edited_lines | :edited_lines_and_slider {
    tab.type(box, station_with("51.6416", "51.6461"))
  }

  if work is :slider | :edited_lines_and_slider { tab.type(field_slider, "19") }
}

fn cause(tab: BrowserTab, upset: Upset) {
  other = Example.gps.text()
  match upset {
    :word_on_page => tab.paste(css("h1"), "hello")
    :line_on_page => tab.paste(css("h1"), other.lines()[2])
    :set_on_page => tab.paste(css("h1"), other)
    :set_in_box => tab.paste(box, other)
    :example => tab.click("GPS")
    :clear => tab.click("Clear")
  }
}

fn shown(tab: BrowserTab) -> List<Text> { [tab.value(box)] + tab.texts(css(".ruler .restored")) }

test "whatever someone has made can be brought back, however it was replaced" {
  set_time_limit(120s)

  tab = open_tab("/")
  make(tab, Work.all[each(0..Work.all.size)])
  before = shown(tab)
  cause(tab, Upset.all[each(0..Upset.all.size)])
  expect shown(tab) != before
  tab.click("Bring them back")
  expect shown(tab) == before
}

test "a slider's changes can be brought back after the box is typed over" {
  tab = open_tab("/")
  make(tab, :slider)
  before = shown(tab)
  tab.type(box, "A{tab.value(box)}")
  tab.click("Bring them back")
  expect shown(tab) == before
}

test "a second mistake doesn't take away the way back from the first" {
  tab = open_tab("/")
  make(tab, :edited_lines_and_slider)
  before = shown(tab)
  cause(tab, :word_on_page)
  cause(tab, :example)

  // F8 goes to the newest toast's button.
  tab.press("F8")
  tab.press("enter")
  expect tab.value(box) == "hello"
  tab.click("Bring them back")
  expect shown(tab) == before
}

test "nothing is offered back if nothing was lost" {
  tab = open_tab("/")
  for upset in [Upset.example, Upset.clear, Upset.word_on_page, Upset.word_on_page] {
    cause(tab, upset)
  }

  make(tab, :edited_lines)
  expect not tab.is_visible("Bring them back")
}

fn offers(tab: BrowserTab) -> Int { tab.count(css(".toast")) }

test "Bring them back offers a slider's change back in its turn" {
  tab = open_with(mine())
  tab.click("GPS")
  tab.type(field_slider, "180")
  tab.click("Bring them back")
  expect tab.value(box) == mine() and offers(tab) == 1
  tab.click("Bring them back")
  expect tab.value(box) == Example.gps.text() and tab.texts(css(".label.lit")) == ["i = 90.00°"]
  tab.click("Bring them back")
  expect tab.value(box) == mine() and tab.texts(css(".label.lit")) == ["i = 51.64°"]
}

test "Bring them back offers edited lines back in their turn" {
  set_time_limit(120s)

  tab = open_with(mine())
  tab.click("Clear")
  tab.paste(box, Example.vanguard.text())
  rename(tab, "EDITED")
  tab.click("Bring them back")
  expect tab.value(box) == mine() and offers(tab) == 1
  tab.click("Bring them back")
  expect tab.value(box) == Example.vanguard.text().replace("VANGUARD 1", "EDITED")
}

test "Bring them back doesn't offer an untouched example or an empty box" {
  tab = open_with(mine())
  tab.click(each("GPS", "Clear"))
  tab.click("Bring them back")
  expect tab.value(box) == mine() and offers(tab) == 0
}

// Whether there's nothing but an untouched example or an empty box.
fn has_nothing_to_lose(tab: BrowserTab) -> Bool {
  text = tab.value(box)
  not tab.texts(css(".viewer h2")).any(name => name.ends_with("(altered)"))
    and (text.is_blank() or Example.all.any(example => example.text() == text))
}

test "in any run of pastes and presses, just the work that's replaced is offered back, as it was" {
  set_time_limit(120s)

  var draws = random.new(each(1, 2, 3))
  var offered = List<List<Text>>()  // The newest is first, as its toast is.
  tab = open_tab("/")
  for _ in 0..40 {
    if draws.below(3) == 0 and tab.count(css(".what-if")) == 1 {
      tab.type(field_slider, "{draws.below(2)}")
    }

    (before, is_work) = (shown(tab), not has_nothing_to_lose(tab))
    if draws.below(2) == 0 and not offered.is_empty() {
      index = draws.below(offered.size)
      tab.click(css(".toast:nth-child({index + 1}) button", text: "Bring them back"))
      expect shown(tab) == offered.remove(index)
    } else if draws.below(3) == 0 {
      tab.paste(box, mine())
    } else {
      cause(tab, Upset.all[draws.below(Upset.all.size)])
    }

    if is_work and shown(tab) != before { offered.insert(0, before) }
    expect offers(tab) == offered.size
  }
}
