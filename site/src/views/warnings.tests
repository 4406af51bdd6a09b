import math { tau }
import test_tabs { BrowserTab, css, open_tab, wait }
import ../examples { Example }
import ../tle/element_set { Eccentricity, MeanMotion }
import ../tle/layout { Field }
import ./helpers { alerts, box, open_edited }

with test_tabs

test "an orbit that passes inside the Earth is flagged" {
  tab = open_tab("/")
  expect alerts(tab) == []
  tab.click("Falling rocket")
  expect alerts(tab)
    == ["This orbit passes inside the Earth. Its lowest point is 48.6 km underground."]
}

test "a failed check doesn't hide that flag" {
  tab = open_edited("6877146", "8000000")
  expect alerts(tab).size == 2
  expect alerts(tab)[1]
    == "This orbit passes inside the Earth. Its lowest point is 1,064.8 km underground."
}

test "an orbit that only just clears the ground gets a warning" {
  tab = open_edited("6877146", "7580000")
  expect alerts(tab).last() == "This orbit dips into the atmosphere, to 51.0 km, so it won’t last."
}

fn flags(tab: BrowserTab) -> List<Text> { tab.texts(css(".flag.danger[role=alert]")) }

fn underground(kilometers_down: Str) -> Text {
  "This orbit passes inside the Earth. Its lowest point is {kilometers_down} km underground."
}

// Pastes the first example with another eccentricity and mean motion.
fn reshape(tab: BrowserTab, eccentricity: Str, mean_motion: Str) {
  lines = Example.molniya.text().lines().map(line => Text(line))
  second = "{lines[2][..26]}{eccentricity}{lines[2][33..52]}{mean_motion}{lines[2][63..]}"
  tab.paste(css("h1"), "{lines[1]}\n{second}")
}

test "an orbit that's a meter underground isn't said to be 0.0 km underground" {
  tab = open_tab("/")
  tab.paste(box, """
    1 25544U 98067A   08264.51782528 -.00002182  00000-0 -11606-4 0  2927
    2 25544  51.6416 247.4627 0000000 130.5360 325.0288 17.04363000563539
    """)
  expect alerts(tab)
    == ["This orbit passes inside the Earth. Its lowest point is less than 0.1 km underground."]
}

// These depths were worked out in Python.
test "the flag shows at every depth, from under a millimeter to the Earth's center" {
  tab = open_tab("/")
  for (eccentricity, depth) in [
    ("7599201", "less than 0.1"),
    ("7600000", "2.1"),
    ("7605000", "15.4"),
    ("7614000", "39.3"),
    ("7700000", "267.8"),
    ("9999999", "6,378.1"),
  ] {
    reshape(tab, eccentricity, " 2.00491383")
    expect flags(tab) == [underground(depth)]
  }
}

test "the flag shows for an orbit that never comes above the ground" {
  tab = open_tab("/")
  for (eccentricity, mean_motion, depth) in [
    ("0000000", "17.04362605", "less than 0.1"),
    ("0000000", "17.10000000", "14.0"),
    ("0100000", "18.00000000", "289.5"),
    ("0000000", "99.99999999", "4,417.5"),
    ("9999999", "99.99999999", "6,378.1"),
  ] {
    reshape(tab, eccentricity, mean_motion)
    expect flags(tab) == [underground(depth)]
  }
}

test "at every depth near the ground, the flag gives a figure just when that isn't zero" {
  set_time_limit(120s)

  tab = open_tab("/")
  for meters in [1, 10, 25, 49, 51, 75, 99, 101, 149, 151] {
    radians_a_second = (398_600.4418 / (6378.137 - F64(meters) / 1000.0).powi(3)).sqrt()
    reshape(tab, "0000000", (radians_a_second * 86_400.0 / tau).to_fixed(8))
    depth = if meters < 50 { "less than 0.1" } else { "0.{(meters + 50) / 100}" }
    expect flags(tab) == [underground(depth)]
  }
}

test "the milder warning runs from a millimeter above the ground up to 100 km" {
  tab = open_tab("/")
  reshape(tab, "0000000", "17.04362604")
  expect tab.texts(css(".flag"))
    == ["This orbit dips into the atmosphere, to 0.0 km, so it won’t last."]
  reshape(tab, "7562000", " 2.00491383")
  expect tab.texts(css(".flag"))
    == ["This orbit dips into the atmosphere, to 98.8 km, so it won’t last."]
  reshape(tab, "7561000", " 2.00491383")
  expect tab.count(css(".flag")) == 0
}

test "the flag that's shown agrees with Kepler's third law" (
  shape: Eccentricity,
  motion: MeanMotion,
) {
  set_time_limit(120s)

  radians_a_second = F64(motion) / 1e8 * tau / 86_400.0
  lowest = (398_600.4418 / radians_a_second.powi(2)).cbrt() * (1.0 - F64(shape) / 1e7)
  written = motion.zero_pad(10)
  tab = open_tab("/")
  reshape(tab, shape.zero_pad(7), "{written[..2]}.{written[2..]}")
  expect flags(tab).size == if lowest < 6378.137 { 1 } else { 0 }
  expect tab.texts(css(".space .label")).has("underground") == (lowest < 6378.137)
}

test "the flag stays up while the orbit is inspected, turned and flown" {
  set_time_limit(120s)

  tab = open_tab("/")
  tab.set_frame_rate(4)
  tab.click("Falling rocket")
  always(
    () => flags(tab) == [underground("48.6")],
    () => {
      tab.type("Try another value", "19")
      for field in Field.all { tab.click(css("[data-field={field.name}]")) }
      tab.press_in(css(".space"), "left")
      for button in ["Zoom in", "Face on", "Fly a lap"] { tab.click(button) }
      wait(13s)
      tab.click("Inclination")
      tab.click("Undo changes")
    },
  )
  expect tab.value("Time since the epoch") == "360"
}
