// The warning that a satellite will have come down.
import random
import test_tabs { BrowserTab, css, open_blank_tab }
import ../examples { Example }
import ../samples { falling }
import ../words/times
import ./helpers { alerts, box, field_slider, on_ruler, open_with, passes, set_site, show_time }

with test_tabs

const new_york = "America/New_York"

fn down_by(time: Str) -> Text {
  "By its own decay, it will have come down by {time}, and maybe much sooner."
}

fn by_time(tab: BrowserTab) -> List<Text> { tab.texts(css(".viewer .reentry[role=alert]")) }

fn above_list(tab: BrowserTab) -> List<Text> { tab.texts(css(".passes .reentry:has(~ .count)")) }

test "a satellite that comes down is warned of by the time shown and above the list" {
  tab = open_with(falling, zone: new_york)
  expect by_time(tab) == [down_by("2008-09-27 22:54:06 UTC")]
  set_site(tab, "40.7", "-74")
  show_time(tab, "2008-10-15 12:00")
  expect passes(tab).size == 11
  expect by_time(tab) == [down_by("2008-09-27 22:54:06 UTC")] and above_list(tab) == by_time(tab)
  tab.click("Local time")
  expect by_time(tab) == [down_by("2008-09-27 18:54:06 local")] and above_list(tab) == by_time(tab)
  tab.click("Local time")
  tab.click("Mean motion")
  tab.type(field_slider, "1600")
  expect by_time(tab) == [down_by("2008-09-30 22:54:06 UTC")] and above_list(tab) == by_time(tab)
}

test "sliding back to the pasted value leaves nothing altered, and gives the same warning" {
  tab = open_with(falling)
  tab.click("Mean motion")
  tab.type(field_slider, "1600")
  expect tab.texts(css(".viewer h2")) == ["Satellite 25544 (altered)"]
  expect not tab.is_disabled("Undo changes")
  tab.type(field_slider, "1630")
  expect tab.texts(css(".viewer h2")) == ["Satellite 25544"] and tab.is_disabled("Undo changes")
  expect by_time(tab) == [down_by("2008-09-27 22:54:06 UTC")]
}

test "the warning is only for a fall within the 30 days" {
  tab = open_with(falling.replace(".05000000", ".01240000").replace("2928", "2920"), zone: new_york)
  expect alerts(tab) == [down_by("2008-10-20 12:04:46 UTC")]
  tab.paste(box, falling.replace(".05000000", ".01230000").replace("2928", "2929"))
  expect alerts(tab) == []
}

test "no example has the warning, and Falling rocket keeps its flag" {
  tab = open_with(falling, zone: new_york)
  for example in Example.all {
    tab.click(example.label)
    expect tab.count(css(".reentry")) == 0
    expect tab.count(css(".flag.danger")) == if example == :falling { 1 } else { 0 }
  }
}

// The rule, worked by halving from the numbers on the ruler. Each set here has the same epoch.
fn expected_warning(tab: BrowserTab) -> List<Text> {
  if tab.count(css(".flag.danger")) > 0 { return [] }
  (motion, decay) = (number_on_ruler(tab, "mean_motion"), number_on_ruler(tab, "first_derivative"))
  var up = 0, down = 30 * 86_400
  if not is_down(motion, decay, down) { return [] }
  while down - up > 1 {
    middle = (up + down) / 2
    if is_down(motion, decay, middle) { down = middle } else { up = middle }
  }

  [down_by(times.marked(1_221_913_540 + down, :utc))]
}

// The seconds are counted from 12:25:40, and the epoch is 0.104192 s after that.
fn is_down(motion: F64, decay: F64, seconds: Int) -> Bool {
  motion + 2.0 * decay * (F64(seconds) - 0.104_192) / 86_400.0 >= 17.043_64
}

fn number_on_ruler(tab: BrowserTab, field: Str) -> F64 {
  written = on_ruler(tab, field).replace("−", "-").replace(" rev/day", "")
  written.to_float() else panic("that isn't a number")
}

test "whatever the decay, the sliders and the time, there's a warning just when the rule says so" {
  set_time_limit(120s)

  (decay, check) = each(
    (" .05000000", "8"),
    ("-.05000000", "9"),
    ("+.99999999", "5"),
    ("0.00700001", "1"),
    (" .00000000", "3"),
  )
  var draws = random.new(2008)
  tab = open_with(
    falling.replace(" .05000000", decay).replace("2928", "292{check}"),
    zone: new_york,
  )
  for _ in 0..12 {
    tab.click("Mean motion")
    tab.type(field_slider, "{1710 - draws.below(3).pow(2) * 90 - draws.below(50)}")
    tab.click("Eccentricity")
    tab.type(field_slider, "{draws.below(2) * draws.below(20)}")
    show_time(tab, "2008-{(8 + draws.below(3)).zero_pad(2)}-{10 + draws.below(20)} 12:00")
    expect by_time(tab) == expected_warning(tab)
  }
}

test "its passes have the warning for as long as they're shown, even once a slider has saved it" {
  tab = open_with(falling, zone: new_york)
  set_site(tab, "40.7", "-74")
  _ = passes(tab)
  first = tab.texts(css(".passes .stamp"))[0]
  tab.click("Mean motion")
  always(
    () => above_list(tab).size == tab.texts(css(".passes .stamp")).count(stamp => stamp == first),
    () => {
      tab.type(field_slider, "1400")
      _ = passes(tab)
    },
  )
  expect tab.count(css(".reentry")) == 0
}

test "the warning hides no other" {
  tab = open_with(falling.replace("16.30000000", "16.90000000"), zone: new_york)
  set_site(tab, "40.7", "-74")
  _ = passes(tab)
  warning = down_by("2008-09-21 22:54:06 UTC")
  expect alerts(tab)[0].contains("fails its check")
    and alerts(tab)[1..]
      == [warning, "This orbit dips into the atmosphere, to 31.8 km, so it won’t last."]
  expect tab.texts(css(".passes .alert"))
    == ["Line 2 fails its check, so don’t trust these passes.", warning]
}
