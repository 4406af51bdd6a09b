// The warning that a satellite will have come down.
import test_tabs { BrowserTab, css, open_blank_tab }
import ../examples { Example }
import ./helpers { alerts, box, passes, set_site, show_time }

with test_tabs

const slider = "Try another value"

const falling = """
  1 25544U 98067A   08264.51782528  .05000000  00000-0 -11606-4 0  2928
  2 25544  51.6416 247.4627 0006703 130.5360 325.0288 16.30000000563531
  """

fn open_with(text: Str) -> BrowserTab {
  tab = open_blank_tab()
  tab.set_time_zone("America/New_York")
  tab.visit("/")
  tab.paste(box, text)
  tab
}

fn down_by(time: Str) -> Text {
  "By its own decay, it will have come down by {time}, and maybe much sooner."
}

fn by_time(tab: BrowserTab) -> List<Text> { tab.texts(css(".viewer .reentry[role=alert]")) }

fn above_list(tab: BrowserTab) -> List<Text> { tab.texts(css(".passes .reentry:has(~ .count)")) }

test "a satellite that comes down is warned of by the time shown and above the list" {
  tab = open_with(falling)
  expect by_time(tab) == [down_by("2008-09-27 22:54:06 UTC")]
  set_site(tab, "40.7", "-74")
  show_time(tab, "2008-10-15 12:00")
  expect passes(tab).size == 11
  expect by_time(tab) == [down_by("2008-09-27 22:54:06 UTC")] and above_list(tab) == by_time(tab)
  tab.click("Local time")
  expect by_time(tab) == [down_by("2008-09-27 18:54:06 local")] and above_list(tab) == by_time(tab)
  tab.click("Local time")
  tab.click("Mean motion")
  tab.type(slider, "1600")
  expect by_time(tab) == [down_by("2008-09-30 22:54:06 UTC")] and above_list(tab) == by_time(tab)
}

test "the warning is only for a fall within the 30 days" {
  tab = open_with(falling.replace(".05000000", ".01240000").replace("2928", "2920"))
  expect alerts(tab) == [down_by("2008-10-20 12:04:46 UTC")]
  tab.paste(box, falling.replace(".05000000", ".01230000").replace("2928", "2929"))
  expect alerts(tab) == []
}

test "no example has the warning, and Falling rocket keeps its flag" {
  tab = open_with(falling)
  for example in Example.all {
    tab.click(example.label)
    expect tab.count(css(".reentry")) == 0
    expect tab.count(css(".flag.danger")) == if example == :falling { 1 } else { 0 }
  }
}
