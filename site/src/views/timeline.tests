import test_tabs { css, open_tab, wait }
import ../samples { molniya_with }
import ./helpers { is_satellite_at, lap_slider, open_with }

with test_tabs

test "the slider moves the time, the satellite and its figures together" {
  tab = open_tab("/")
  tab.type(lap_slider, "90")
  expect tab.texts(css(".when")) == ["2006-06-25 10:57:52 UTC"]
  expect tab.texts(css(".position h2")) == ["Approximate position, 2 h 59 min 34 s after the epoch"]
  expect tab.texts(css(".position .figure"))[0] == "55.0° N, 115.0° W"
  expect is_satellite_at(tab, 22_461.3, 28_089.4)
  tab.click("Back to epoch")
  expect tab.texts(css(".when")) == ["2006-06-25 07:58:18 UTC"]
  expect tab.texts(css(".position h2")) == ["Approximate position at the epoch"]
}

test "a lap can be paused, stops at its end, and can be flown again" {
  tab = open_tab("/")
  tab.set_frame_rate(4)
  tab.click("Fly a lap")
  wait(3s)
  tab.click("Pause")
  paused_at = tab.value(lap_slider)
  wait(3s)
  expect tab.value(lap_slider) == paused_at and 75 <= (paused_at.to_int() else 0) <= 90

  tab.click("Fly a lap")
  wait(11s)
  expect tab.texts(css(".when")) == ["2006-06-25 19:56:32 UTC"]
  tab.click("Fly a lap")
  expect tab.value(lap_slider) == "0" and tab.is_visible("Pause")
}

test "a new set that arrives in mid-flight is shown at its own epoch" {
  tab = open_tab("/")
  tab.set_frame_rate(4)
  tab.click("Fly a lap")
  wait(1s)
  tab.click("Space station")
  wait(1s)
  expect tab.texts(css(".when")) == ["2008-09-20 12:25:40 UTC"]
}

test "the slowest orbit that can be written doesn't get a wrong date" {
  tab = open_with(molniya_with(" 2.00491383", each(" 0.00000001", " 0.00000020")))
  tab.type(lap_slider, "360")
  expect tab.texts(css(".when")) == ["beyond the year 9999"]
}
