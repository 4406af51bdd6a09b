import test_tabs { BrowserTab, css, open_blank_tab, wait }
import ../examples { Example }
import ../samples { molniya_with, station_with }
import ./helpers {
  alerts, box, lap_slider, look_angles, number, on_ruler, open_with, pass_count, passes, set_site,
  show_time, time_box, time_shown,
}

with test_tabs

const switch = "Local time"
const new_york = "America/New_York"

// The space station from Greenwich, with the switch on.
fn open_in_local_time(zone: Str) -> BrowserTab {
  tab = open_with(Example.station.text(), zone: zone)
  set_site(tab, "51.5", "0")
  expect not tab.is_checked(switch) and time_shown(tab)[0] == "2008-09-20 12:25:40 UTC"
  tab.click(switch)
  tab
}

fn figures(tab: BrowserTab) -> List<Text> {
  tab.texts(css(".anomalies .mean dd")) + look_angles(tab)
}

// The first, highest and last seconds of a pass.
fn times_of(tab: BrowserTab, number: Int) -> List<Text> {
  tab.texts(css(".passes tbody tr:nth-child({number}) .stamp"))
}

test "the epoch is shown in local time, which outlasts a new set but not a reload" {
  tab = open_in_local_time(new_york)
  expect time_shown(tab) == ["2008-09-20 08:25:40 local", "at the epoch"]
  expect tab.attribute("Time, local (America/New_York)", "placeholder") == "2008-09-20 08:25:40"
  expect passes(tab).size == 13 and not tab.has_text(css("main"), "UTC")
  tab.click(css("[data-field=epoch_day]"))
  expect tab.has_text(css(".inspector"), "That’s 2008-09-20 12:25:40 UTC.")
  expect on_ruler(tab, "epoch_day") == "264.51782528"
  tab.click("Inclination")
  tab.click("Copy lines")
  expect "ISS (ZARYA)\n{tab.copied() else ""}" == "{Example.station.text()}\n"
  tab.click("Clear")
  tab.click("Falling rocket")
  expect tab.is_checked(switch) and time_shown(tab)[0] == "2005-11-28 19:28:59 local"
  tab.reload()
  expect not tab.is_checked(switch) and time_shown(tab)[0] == "2006-06-25 07:58:18 UTC"
}

test "what's typed is local, unless it has UTC after it" {
  tab = open_in_local_time(new_york)
  show_time(tab, each("2008-09-23 08:00", "2008-09-23 12:00 UTC"))
  expect time_shown(tab) == ["2008-09-23 08:00:00 local", "2 d 23 h 34 min after the epoch"]
  expect figures(tab) == ["283.0283°", "50.7°", "−28.6°", "6,814.3 km"]
  expect tab.attribute("Time since 2008-09-23 08:00:00 local", "aria-valuetext")
    == "2008-09-23 08:00:00 local"
  tab.click(switch)
  expect tab.value("Time, UTC") == "2008-09-23 12:00:00"
}

// A page test's clock starts in 2027, so this moves the epoch there. test/local_time.py sets the
// clock to 2008 instead.
test "Now puts the local time in the box, and switching rewrites it" {
  tab = open_in_local_time("Asia/Kathmandu")
  tab.type(box, station_with("08264", "27060"))
  wait(Clock.now().round_up(1h) + 500ms - Clock.now())
  tab.click("Now")
  expect tab.value(time_box) == "2027-03-01 15:45:00"
  shown = figures(tab)
  tab.click(switch)
  expect tab.value(time_box) == "2027-03-01 10:00:00" and figures(tab) == shown
  tab.click("Show")
  expect time_shown(tab)[0] == "2027-03-01 10:00:00 UTC" and figures(tab) == shown
}

test "the passes are in local time, and the chosen one stays chosen as the switch is turned off" {
  tab = open_in_local_time(new_york)
  set_site(tab, "40.7", "-74")
  expect passes(tab)[1].ends_with("| 50.3°")
  expect pass_count(tab)
    == ["18 passes from 2008-09-20 08:25:41 to 2008-09-23 08:25:40 local (America/New_York)."]
  expect times_of(tab, 2) == ["2008-09-20 20:25:57", "2008-09-20 20:28:51", "2008-09-20 20:31:45"]
  tab.click("Pass 2")
  track = tab.attribute(css(".track"), "d")
  always(() => not tab.is_visible("Searching…"), () => tab.click(switch))
  expect time_shown(tab)[0] == "2008-09-21 00:28:51 UTC" and tab.value(time_box) == ""
  expect tab.texts(css(".passes [aria-current=true]")) == ["Pass 2"]
  expect track is not none and tab.attribute(css(".track"), "d") == track
  expect pass_count(tab) == ["18 passes from 2008-09-20 12:25:41 to 2008-09-23 12:25:40 UTC."]
  expect times_of(tab, 2) == ["2008-09-21 00:25:57", "2008-09-21 00:28:51", "2008-09-21 00:31:45"]
}

test "all the passes above the horizon are listed, with or without a failed check" {
  tab = open_in_local_time(new_york)
  set_site(tab, "40.7", "-74")
  tab.type("Lowest elevation", "0")
  listed = passes(tab)
  last = times_of(tab, 21)
  expect listed.size == 21 and (last[0], last[2]) == ("2008-09-23 03:44:10", "2008-09-23 03:45:33")
  tab.type(box, station_with("563537", "563530"))
  expect passes(tab) == listed
  expect tab.texts(css(".passes .alert"))
    == ["Line 2 fails its check, so don’t trust these passes."]
}

test "a time can be typed as it's listed" {
  tab = open_in_local_time("Europe/London")
  expect passes(tab).size == 13
  expect times_of(tab, 3) == ["2008-09-21 00:03:53", "2008-09-21 00:06:52", "2008-09-21 00:09:50"]
  show_time(tab, "2008-09-21 00:06:52")
  expect look_angles(tab)[1] == "85.0°"
}

test "a refusal gives its times by the clock that's in use" {
  too_far = "That’s over 30 days from the epoch. Choose a time from"
  tab = open_in_local_time("Europe/London")
  show_time(tab, "2008-10-20 13:25:40")
  expect alerts(tab) == [] and time_shown(tab)[0] == "2008-10-20 13:25:40 local"
  show_time(tab, "tomorrow")
  expect alerts(tab) == ["Write the time as 2008-09-20 13:25:40 local. The seconds are optional."]
  for typed in ["0000-01-01 00:00", "9999-12-31 23:59:59", "2008-10-20 13:25:41"] {
    show_time(tab, typed)
    expect alerts(tab) == ["{too_far} 2008-08-21 13:25:41 to 2008-10-20 13:25:40 local."]
  }

  tab.click(switch)
  expect alerts(tab) == ["{too_far} 2008-08-21 12:25:41 to 2008-10-20 12:25:40."]
}

test "switching leaves text that isn't the chosen time, and drops only a refusal that's become false" {
  tab = open_in_local_time("Europe/London")
  show_time(tab, "2008-09-23 13:00")
  tab.type(time_box, "2008-10-20 13:00")
  tab.click(switch)
  expect tab.value(time_box) == "2008-10-20 13:00"
    and time_shown(tab)[0] == "2008-09-23 12:00:00 UTC"
  tab.click("Show")
  expect alerts(tab).size == 1
  tab.click(switch)
  expect alerts(tab) == [] and tab.value(time_box) == "2008-10-20 13:00"
  tab.click("Now")
  tab.click(switch)
  expect alerts(tab)[0].starts_with("Now is over 30 days from the epoch.")
}

test "switching neither stops a lap nor moves it" {
  tab = open_in_local_time(new_york)
  tab.set_frame_rate(4)
  show_time(tab, "2008-09-23 08:00")
  tab.type(lap_slider, "180")
  shown = figures(tab)
  tab.click(switch)
  expect time_shown(tab)[0] == "2008-09-23 12:45:48 UTC" and figures(tab) == shown
  tab.click("Fly a lap")
  tab.click(switch)
  wait(7s)
  expect time_shown(tab)[0] == "2008-09-23 09:31:36 local"
    and tab.value(time_box) == "2008-09-23 08:00:00"
}

// New York's clocks went back on 2008-11-02, at 06:00 UTC. The site has a pass in each of the two
// hours that they showed as 01:00 to 02:00.
fn open_in_the_fall() -> BrowserTab {
  tab = open_in_local_time(new_york)
  tab.type(box, station_with("08264", "08306"))
  set_site(tab, "50", "160")
  show_time(tab, "2008-11-02 00:00")
  _ = passes(tab)
  tab
}

test "a list that spans a change of the clocks gives each time its own offset" {
  tab = open_in_the_fall()
  expect pass_count(tab)[0]
    .ends_with("from 2008-11-02 00:00:00 to 2008-11-04 23:00:00 local (America/New_York).")
  expect [1, 2, 3].map(number => times_of(tab, number)[0])
    == ["2008-11-02 01:02:28 -04:00", "2008-11-02 01:34:41 -05:00", "2008-11-02 03:09:56"]
}

test "a pass in the repeated hour can be typed as it's listed, and switched back and forth" {
  set_time_limit(120s)

  number = each(1, 2)
  tab = open_in_the_fall()
  tab.click("Pass {number}")
  (highest, shown) = (times_of(tab, number)[1], figures(tab))
  show_time(tab, highest)
  for _ in 0..2 {
    expect figures(tab) == shown and alerts(tab).size == 1  // That's line 1's failed check.
    tab.click(switch)
    tab.click("Show")
  }

  expect figures(tab) == shown and tab.value(time_box) == highest
}

test "a time that the clocks repeat or skip is refused with the reason, and the last one stays" {
  (day, typed, reason) = each<(Str, Str, Str)>(
    (
      "08306",
      "2008-11-02 01:30",
      "That local time comes twice, as the clocks go back. Type 2008-11-02 01:30:00 -04:00 for the first, or 2008-11-02 01:30:00 -05:00 for the second.",
    ),
    (
      "08306",
      "2008-11-02 02:30 -04:00",
      "That isn’t your clock’s offset at that time. Try leaving it out.",
    ),
    (
      "08069",
      "2008-03-09 02:30",
      "There’s no such local time. The clocks skip it as they go forward.",
    ),
  )
  tab = open_in_local_time(new_york)
  tab.type(box, station_with("08264", day))
  show_time(tab, typed)
  expect tab.texts(css(".time-entry .alert")) == [reason] and time_shown(tab)[1] == "at the epoch"
  expect tab.attribute(time_box, "aria-invalid") == "true"
  tab.click(switch)
  expect tab.count(css(".time-entry .alert")) == 0
}

test "an offset is refused with its right form, or with the times that would be taken" {
  (first, again) = ("2008-11-02 01:30:00 -04:00", "2008-11-02 01:30:00 -05:00")
  tab = open_in_local_time(new_york)
  tab.type(box, station_with("08264", "08306").replace("2927", "2924"))
  for offset in ["-5", "-0500"] {
    show_time(tab, "2008-11-02 01:30 {offset}")
    expect alerts(tab) == ["Write the offset after a space, in the form -04:00 or -05:00."]
  }

  show_time(tab, "2008-11-02 01:30 -06:00")
  expect alerts(tab) == [
    "That isn’t your clock’s offset at that time, which comes twice. Type {first} for the first, or {again} for the second.",
  ]
  for offered in [first, again] {
    show_time(tab, offered)
    expect alerts(tab) == [] and time_shown(tab)[0] == "{offered} local"
  }
}

// The 30 days end just as New York's clocks go back, so only the first 01:30 is within them.
fn open_ending_in_the_fall() -> BrowserTab {
  text = station_with("08264.51782528", "08277.25000000").replace("2927", "2920")
  tab = open_with(text, zone: new_york)
  tab.click(switch)
  tab
}

test "of a repeated time, only the one within the 30 days is offered or taken" {
  tab = open_ending_in_the_fall()
  show_time(tab, "2008-11-02 01:30 -06:00")
  expect alerts(tab)
    == ["That isn’t your clock’s offset at that time. Type 2008-11-02 01:30:00 -04:00 instead."]
  show_time(tab, "2008-11-02 01:30 -05:00")
  expect alerts(tab) == [
    "That’s over 30 days from the epoch. Choose a time from 2008-09-03 02:00:00 to 2008-11-02 01:00:00 -05:00 local.",
  ]
  show_time(tab, "2008-11-02 01:30")
  expect alerts(tab) == [] and time_shown(tab)[0] == "2008-11-02 01:30:00 -04:00 local"
}

test "the right offset in the wrong form is told that form, and a zone's letters aren't an offset" {
  tab = open_ending_in_the_fall()
  for typed in ["2008-10-05 08:00-04:00", "2008-10-05 08:00 -04:00:00"] {
    show_time(tab, typed)
    expect alerts(tab) == ["Write the offset after a space, in the form -04:00."]
  }

  show_time(tab, "2008-10-05 08:00 EDT")
  expect alerts(tab) == ["Write the time as 2008-10-03 02:00:00 local. The seconds are optional."]
}

test "the 30 days are time that passes, whatever the clocks do" {
  tab = open_in_the_fall()
  show_time(tab, "2008-12-01 07:25:41")
  expect tab.has_text(css(".time-entry"), "from 2008-10-02 08:25:41 to 2008-12-01 07:25:40 local.")
}

test "the slowest orbit that can be written doesn't get a wrong local date" {
  tab = open_in_local_time("Pacific/Kiritimati")
  tab.type(box, molniya_with(" 2.00491383", " 0.00000001"))
  tab.type(lap_slider, "1")
  expect time_shown(tab)[0].starts_with("2767-") and time_shown(tab)[0].ends_with(" local")
  tab.type(lap_slider, "360")
  expect time_shown(tab)[0] == "beyond the year 9999"
}
