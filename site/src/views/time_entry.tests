import test_tabs { BrowserTab, css, open_blank_tab, open_tab, wait }
import time
import ../examples { Example }
import ../samples { station_with }
import ../words/figures
import ../words/times
import ./helpers {
  alerts, box, is_satellite_at, lap_slider, on_ruler, open_station, open_with, show_time,
  time_shown,
}

with test_tabs

const epoch: List<Text> = ["2008-09-20 12:25:40 UTC", "at the epoch"]

fn label(tab: BrowserTab, field: Str) -> Text {
  tab.click(css("[data-field={field}]"))
  tab.texts(css(".label.lit"))[0]
}

test "a typed time moves the picture, Kepler's equation and the position, but not the lines" {
  tab = open_station()
  tab.type("Time, UTC", "2008-09-23 12:00")
  tab.press("enter")
  expect time_shown(tab) == ["2008-09-23 12:00:00 UTC", "2 d 23 h 34 min after the epoch"]
  expect tab.texts(css(".position h2")) == ["Approximate position, 2 d 23 h 34 min after the epoch"]
  expect tab.texts(css(".anomalies .mean dd")) == ["283.0283°"]
  expect tab.texts(css(".position .figure"))
    == ["45.2° N, 102.4° E", "1,236.0 km", "351.8 km", "−4,575.4 km", "7.70 km/s", "4,778.1 km"]
  expect is_satellite_at(tab, 4523.9, 3790.3)
  expect label(tab, "epoch_day") == "Greenwich = 182.70°"
  expect label(tab, "mean_anomaly") == "M = 283.03°"
  expect label(tab, "node") == "Ω = 232.19°" and label(tab, "perigee") == "ω = 141.93°"
  expect on_ruler(tab, "node") == "247.4627°"
  tab.click("Copy lines")
  expect "ISS (ZARYA)\n{tab.copied() else ""}" == "{Example.station.text()}\n"
}

test "a time may be before the epoch" {
  tab = open_station()
  show_time(tab, "2008-09-19 00:00:00")
  expect time_shown(tab) == ["2008-09-19 00:00:00 UTC", "36 h 25 min 40 s before the epoch"]
  expect tab.texts(css(".anomalies .mean dd")) == ["14.6487°"]
  expect tab.texts(css(".position .figure"))[0] == "30.7° N, 49.0° E"
  show_time(tab, "2008-09-20 12:25:40")
  expect time_shown(tab) == ["2008-09-20 12:25:40 UTC", "less than 1 s before the epoch"]
}

test "a flagged orbit stays flagged, and has neither drift nor decay" {
  tab = open_tab("/")
  tab.click("Falling rocket")
  show_time(tab, "2005-11-30 00:00:00")
  expect alerts(tab)
    == ["This orbit passes inside the Earth. Its lowest point is 48.6 km underground."]
  expect tab.texts(css(".anomalies .mean dd")) == ["157.0463°"]
  expect label(tab, "node") == "Ω = 158.00°"
}

test "a time that's too far or doesn't exist is refused with the reason, and the last one stays" {
  no_such_time = "There’s no such time. Check the month, the day and the time of day."
  tab = open_station()
  show_time(tab, "2008-10-20 12:25:40")
  expect alerts(tab) == []
  for (typed, reason) in [
    (
      "2008-10-20 12:25:41",
      "That’s over 30 days from the epoch. Choose a time from 2008-08-21 12:25:41 to 2008-10-20 12:25:40.",
    ),
    ("2008-09-31 00:00", no_such_time),
    ("2008-09-23 24:00", no_such_time),
    ("tomorrow", "Write the time as 2008-09-20 12:25:40. The seconds are optional."),
  ] {
    show_time(tab, typed)
    expect alerts(tab) == [reason] and time_shown(tab)[0] == "2008-10-20 12:25:40 UTC"
  }

  show_time(tab, "2008-09-23 12:00")
  expect alerts(tab) == []
}

test "Now is refused for an old set, with its age" {
  tab = open_station()
  age = figures.span((Clock.now() - Example.station.satellite().set.epoch()).float_seconds())
  tab.click("Now")
  expect alerts(tab)
    == ["Now is over 30 days from the epoch. This set is {age} old, so paste a current one."]
  expect time_shown(tab) == epoch
}

test "Now is refused for a set from the future too" {
  tab = open_tab("/")
  tab.type(box, station_with("08264", "56264"))
  tab.click("Now")
  expect tab.has_text(css(".time-entry"), "This set is dated")
}

test "Now reads the clock once, in UTC" {
  today = time.date(Clock.now())
  day = "{(today.year % 100).zero_pad(2)}{today.day_of_year().zero_pad(3)}"
  tab = open_with(station_with("08264", day), zone: "Asia/Tokyo")
  wait(1700ms)
  now = times.marked(Clock.now().seconds(), :utc)
  tab.click("Now")
  wait(5s)
  expect time_shown(tab)[0] == now and "{tab.value("Time, UTC")} UTC" == now
}

test "a lap starts from the chosen time, and may run past the limit" {
  tab = open_station()
  tab.set_frame_rate(4)
  tab.type(lap_slider, "90")
  show_time(tab, "2008-10-20 12:00")
  expect tab.value("Time since 2008-10-20 12:00:00 UTC") == "0"
  tab.click("Fly a lap")
  wait(13s)
  expect time_shown(tab) == ["2008-10-20 13:31:36 UTC", "30 d 1 h 5 min after the epoch"]
}

test "Back to epoch, or a new set, returns to the epoch" {
  tab = open_station()
  show_time(tab, "2008-09-23 12:00")
  show_time(tab, "never")
  tab.click(each("Back to epoch", "Space station"))
  expect time_shown(tab) == epoch and tab.value("Time, UTC") == "" and alerts(tab) == []
}

fn working(tab: BrowserTab) -> List<Text> { tab.texts(css(".whereabouts :is(td, dd, h2)")) }

test "a time that's flown or slid to has the same position as when it's typed" {
  tab = open_station()
  tab.set_frame_rate(7)
  if each(false, true) { show_time(tab, "2008-09-01 07:08:09") }
  if each(false, true) {
    tab.type(lap_slider, "77")
  } else {
    tab.click("Fly a lap")
    wait(2s)
    tab.click("Pause")
  }

  reached = working(tab)
  show_time(tab, time_shown(tab)[0])
  expect tab.value(lap_slider) == "0" and working(tab) == reached
}
