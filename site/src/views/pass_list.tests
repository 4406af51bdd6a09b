import test_tabs { BrowserTab, css, wait }
import ../examples { Example }
import ../samples { station_with }
import ./helpers {
  box, field_slider, look_angles, open_site, pass_count, passes, set_site, show_time, time_shown,
}

with test_tabs

const first_pass = "2008-09-20 19:53:45 azimuth 212.7° | 2008-09-20 19:56:22 azimuth 150.8° | 2008-09-20 19:59:00 azimuth 88.7° | 28.5°"

test "the space station has 13 passes from its epoch" {
  tab = open_site()
  listed = passes(tab)
  expect pass_count(tab) == ["13 passes from 2008-09-20 12:25:41 to 2008-09-23 12:25:40 UTC."]
  expect listed.size == 13 and listed[0] == first_pass
  expect listed[12]
    == "2008-09-22 23:57:11 azimuth 270.5° | 2008-09-22 23:59:46 azimuth 209.9° | 2008-09-23 00:02:20 azimuth 149.2° | 27.2°"
}

test "choosing a pass shows its highest second, and neither that nor flying changes the list" {
  tab = open_site()
  tab.set_frame_rate(2)
  listed = passes(tab)
  tab.click("Pass 2")
  expect time_shown(tab)[0] == "2008-09-20 21:31:30 UTC"
  expect look_angles(tab) == ["166.8°", "83.6°", "365.0 km"] and passes(tab) == listed
  tab.click("Fly a lap")
  wait(25s)
  expect time_shown(tab)[0] == "2008-09-20 23:03:06 UTC" and passes(tab) == listed
  expect tab.texts(css(".passes [aria-current=true]")) == ["Pass 2"]
  tab.click("Back to epoch")
  expect time_shown(tab)[1] == "at the epoch" and tab.count(css("[aria-current=true]")) == 0
}

test "a pass may be a single second" {
  tab = open_site()
  tab.type("Lowest elevation", "85")
  expect passes(tab) == [
    "2008-09-20 23:06:52 azimuth 183.7° | 2008-09-20 23:06:52 azimuth 183.7° | 2008-09-20 23:06:52 azimuth 183.7° | 85.0°",
    "2008-09-22 20:49:15 azimuth 210.3° | 2008-09-22 20:49:18 azimuth 163.6° | 2008-09-22 20:49:20 azimuth 133.7° | 86.3°",
  ]
}

test "the list starts at the time that's typed, which may cut a pass" {
  tab = open_site()
  show_time(tab, "2008-09-20 19:56:00")
  listed = passes(tab)
  expect listed.size == 15
  expect listed[0]
    == "2008-09-20 19:56:00 azimuth 165.6° already up | 2008-09-20 19:56:22 azimuth 150.8° | 2008-09-20 19:59:00 azimuth 88.7° | 28.5°"
  tab.click("Pass 9")
  show_time(tab, "2009-01-01 00:00")
  expect passes(tab) == listed
  tab.click("Back to epoch")
  expect passes(tab).size == 13
}

test "the list stops at the 30-day limit, and says so" {
  tab = open_site()
  show_time(tab, "2008-10-19 12:00:00")
  listed = passes(tab)
  expect listed.size == 5 and listed[4].ends_with("2008-10-20 11:03:12 azimuth 99.5° | 87.7°")
  expect pass_count(tab) == [
    "5 passes from 2008-10-19 12:00:00 to 2008-10-20 12:25:40 UTC. The list stops at the 30-day limit.",
  ]
}

test "a geostationary satellite is never up, or always" {
  tab = open_site()
  tab.click("Geostationary")
  expect passes(tab) == []
  expect pass_count(tab) == ["No passes from 2006-06-25 11:12:15 to 2006-06-28 11:12:14 UTC."]
  set_site(tab, "40", "-105")
  expect passes(tab).size == 1 and tab.texts(css(".passes .badge")) == ["already up", "still up"]
}

test "Molniya has six long passes over Moscow" {
  tab = open_site()
  tab.click("Molniya")
  set_site(tab, "55.75", "37.6")
  listed = passes(tab)
  expect listed.size == 6 and listed[1].starts_with("2006-06-25 20:00:31")
  expect listed[1].contains("| 2006-06-26 06:32:35") and listed[1].ends_with("| 73.3°")
}

test "an orbit that's slid into the Earth has no passes, until that's undone" {
  tab = open_site()
  listed = passes(tab)
  tab.click("Eccentricity")
  tab.type(field_slider, "100")
  expect tab.count(css(".passes")) == 0 and look_angles(tab) == []
  expect tab.is_visible("This orbit passes inside the Earth, so it has no passes or look angles.")
  tab.click("Undo changes")
  expect passes(tab) == listed and listed.size == 13
}

test "a bad value, or a flagged set, takes the list away" {
  (field, typed) = each<(Str, Str)>(
    ("Latitude", "91"),
    ("Latitude", "north"),
    ("Lowest elevation", "91"),
    (box, Example.falling.text()),
  )
  tab = open_site()
  expect passes(tab).size == 13
  tab.type(field, typed)
  expect tab.count(css(".passes")) == 0
}

test "the list ends up with the last of several changes that are made during a search" {
  tab = open_site()
  tab.click("Right ascension of the node")
  for notch in ["300", "200", "100"] {
    tab.type(field_slider, notch)
    wait(6ms)
    expect tab.is_visible("Searching…")
  }

  listed = passes(tab)
  expect listed.size == 14 and listed[0].starts_with("2008-09-20 12:29:28 azimuth 255.2°")
}

test "the last set's passes are never shown under a new one" {
  tab = open_site()
  expect passes(tab).size == 13
  tab.type("Lowest elevation", "11")
  tab.click("Geostationary")
  always(() => tab.count(css(".passes td")) == 0, () => wait(1s))
}

test "a failed check is mentioned beside the passes, which are still given" {
  tab = open_site()
  listed = passes(tab)
  expect tab.texts(css(".passes .alert")) == []
  tab.type(box, station_with("2927", "2920"))
  expect passes(tab) == listed
  expect tab.texts(css(".passes .alert"))
    == ["Line 1 fails its check, so don’t trust these passes."]
}

test "the ends of the second pass above 85° are that high when typed, and the seconds beside them aren't" {
  tab = open_site()
  for (time, elevation) in [
    ("20:49:14", "84.4°"), ("20:49:15", "85.2°"), ("20:49:20", "85.4°"), ("20:49:21", "84.6°"),
  ] {
    show_time(tab, "2008-09-22 {time}")
    expect look_angles(tab)[1] == elevation
  }
}
