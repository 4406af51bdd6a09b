import test_tabs { css, open_tab }
import ./helpers { alerts, number, open_with }

with test_tabs

test "the position at the epoch is worked out in full" {
  tab = open_tab("/")
  expect tab.texts(css(".anomalies dd")) == ["20.2257°", "50.7309°", "95.5639°"]
  expect tab.texts(css(".position .figure"))
    == ["0.3° N, 113.7° W", "2,402.5 km", "8,624.1 km", "−14,808.5 km", "6.18 km/s", "77.5 km"]
}

test "Newton's guesses start from M, and end with nothing left over" {
  cells = open_tab("/").texts(css(".guesses td"))
  expect cells[..3] == ["1", "20.22570000°", "−13.62242049°"]
  expect cells[cells.size - 2].starts_with("50.73088") and cells.last() == "0.00000000°"
}

test "the construction has the Earth at a focus, and the satellite at its true anomaly" {
  tab = open_tab("/")
  right = number(tab, ".hand.true circle", "cx") - number(tab, ".earth", "cx")
  up = -number(tab, ".hand.true circle", "cy")
  expect number(tab, ".earth", "cx").is_near(68.771, 0.001)
  expect up.atan2(right).to_degrees().is_near(95.564, 0.001)
  expect number(tab, ".hand.mean circle", "cy").is_near(-34.572, 0.001)
}

test "at perigee on a very thin ellipse, all three anomalies are zero" {
  tab = open_with("""
    1 25544U 98067A   08264.51782528 -.00002182  00000-0 -11606-4 0  2927
    2 25544  51.6416 247.4627 9999990 130.5360   0.0000  0.00100000563532
    """)
  expect tab.texts(css(".anomalies dd")) == ["0.0000°", "0.0000°", "0.0000°"]
  expect alerts(tab)
    == ["This orbit passes inside the Earth. Its lowest point is 6,373.9 km underground."]
}
