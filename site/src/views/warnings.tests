import math { tau }
import test_tabs { BrowserTab, css, open_tab, wait }
import ../samples { molniya_with, reshaped }
import ../tle/element_set { Eccentricity, MeanMotion }
import ../tle/layout { Field }
import ./helpers { alerts, field_slider, open_with }

with test_tabs

test "an orbit that passes inside the Earth is flagged" {
  tab = open_tab("/")
  expect alerts(tab) == []
  tab.click("Falling rocket")
  expect alerts(tab)
    == ["This orbit passes inside the Earth. Its lowest point is 48.6 km underground."]
}

test "a failed check doesn't hide that flag" {
  tab = open_with(molniya_with("6877146", "8000000"))
  expect alerts(tab).size == 2
  expect alerts(tab)[1]
    == "This orbit passes inside the Earth. Its lowest point is 1,064.8 km underground."
}

test "an orbit that only just clears the ground gets a warning" {
  tab = open_with(molniya_with("6877146", "7580000"))
  expect alerts(tab).last() == "This orbit dips into the atmosphere, to 51.0 km, so it won’t last."
}

fn flags(tab: BrowserTab) -> List<Text> { tab.texts(css(".flag.danger[role=alert]")) }

fn underground(kilometers_down: Str) -> Text {
  "This orbit passes inside the Earth. Its lowest point is {kilometers_down} km underground."
}

test "an orbit that's a meter underground isn't said to be 0.0 km underground" {
  tab = open_with("""
    1 25544U 98067A   08264.51782528 -.00002182  00000-0 -11606-4 0  2927
    2 25544  51.6416 247.4627 0000000 130.5360 325.0288 17.04363000563539
    """)
  expect alerts(tab)
    == ["This orbit passes inside the Earth. Its lowest point is less than 0.1 km underground."]
}

// These depths were worked out in Python.
test "the flag shows at every depth, from under a millimeter to the Earth's center" {
  tab = open_tab("/")
  for (eccentricity, depth) in [
    (7_599_201, "less than 0.1"),
    (7_600_000, "2.1"),
    (7_605_000, "15.4"),
    (7_614_000, "39.3"),
    (7_700_000, "267.8"),
    (9_999_999, "6,378.1"),
  ] {
    tab.paste(css("h1"), reshaped(eccentricity, 200_491_383))
    expect flags(tab) == [underground(depth)]
  }
}

test "the flag shows for an orbit that never comes above the ground" {
  tab = open_tab("/")
  for (eccentricity, mean_motion, depth) in [
    (0, 1_704_362_605, "less than 0.1"),
    (0, 1_710_000_000, "14.0"),
    (100_000, 1_800_000_000, "289.5"),
    (0, 9_999_999_999, "4,417.5"),
    (9_999_999, 9_999_999_999, "6,378.1"),
  ] {
    tab.paste(css("h1"), reshaped(eccentricity, mean_motion))
    expect flags(tab) == [underground(depth)]
  }
}

test "at every depth near the ground, the flag gives a figure just when that isn't zero" {
  set_time_limit(120s)

  tab = open_tab("/")
  for meters in [1, 10, 25, 49, 51, 75, 99, 101, 149, 151] {
    radians_a_second = (398_600.4418 / (6378.137 - F64(meters) / 1000.0).powi(3)).sqrt()
    motion = (radians_a_second * 86_400.0 / tau * 1e8).round().to_int_clamped()
    tab.paste(css("h1"), reshaped(0, motion))
    depth = if meters < 50 { "less than 0.1" } else { "0.{(meters + 50) / 100}" }
    expect flags(tab) == [underground(depth)]
  }
}

test "the milder warning runs from a millimeter above the ground up to 100 km" {
  tab = open_tab("/")
  tab.paste(css("h1"), reshaped(0, 1_704_362_604))
  expect tab.texts(css(".flag"))
    == ["This orbit dips into the atmosphere, to 0.0 km, so it won’t last."]
  tab.paste(css("h1"), reshaped(7_562_000, 200_491_383))
  expect tab.texts(css(".flag"))
    == ["This orbit dips into the atmosphere, to 98.8 km, so it won’t last."]
  tab.paste(css("h1"), reshaped(7_561_000, 200_491_383))
  expect tab.count(css(".flag")) == 0
}

test "the flag that's shown agrees with Kepler's third law" (
  shape: Eccentricity,
  motion: MeanMotion,
) {
  set_time_limit(120s)

  radians_a_second = F64(motion) / 1e8 * tau / 86_400.0
  lowest = (398_600.4418 / radians_a_second.powi(2)).cbrt() * (1.0 - F64(shape) / 1e7)
  tab = open_tab("/")
  tab.paste(css("h1"), reshaped(shape, motion))
  expect flags(tab).size == if lowest < 6378.137 { 1 } else { 0 }
  expect tab.texts(css(".space .label")).has("underground") == (lowest < 6378.137)
}

test "the flag stays up while the orbit is inspected, turned and flown" {
  set_time_limit(120s)

  tab = open_tab("/")
  tab.set_frame_rate(4)
  tab.click("Falling rocket")
  always(
    () => flags(tab) == [underground("48.6")],
    () => {
      tab.type(field_slider, "19")
      for field in Field.all { tab.click(css("[data-field={field.name}]")) }
      tab.press_in(css(".space"), "left")
      for button in ["Zoom in", "Face on", "Fly a lap"] { tab.click(button) }
      wait(13s)
      tab.click("Inclination")
      tab.click("Undo changes")
    },
  )
  expect tab.value("Time since the epoch") == "360"
}
