// The page as a whole, and its ruler. Pasting and typing are in session.tests.
import test_tabs { css, open_tab }
import ./examples { Example }
import ./samples { station_one, station_two }
import ./tle/layout { Field }
import ./views/helpers { box, field_slider, look_angles, open_with, passes, set_site, time_shown }

with test_tabs

// This is the example in README.md.
test "someone can go from a pasted set to where a pass is highest" {
  tab = open_with("{station_one}\n{station_two}")
  expect tab.texts(css(".summary .figure"))
    == ["1 h 31 min 36 s", "6,731.0 km", "348.3 km", "357.3 km"]
  set_site(tab, "40.7°", "−74°")
  expect passes(tab).size == 18
  tab.click("Pass 2")
  expect time_shown(tab)[0] == "2008-09-21 00:28:51 UTC"
  expect look_angles(tab) == ["327.8°", "50.3°", "461.4 km"]
}

test "the ruler shows every field of what's pasted, restored" {
  tab = open_tab("/")
  tab.type(box, Example.station.text())
  expect tab.texts(css(".ruler .restored")) == [
    "1", "25544", "U", "1998-067A", "2008", "264.51782528", "−0.00002182", "0.00000×10⁰",
    "−0.11606×10⁻⁴", "0", "292", "7",
    "2", "25544", "51.6416°", "247.4627°", "0.0006703", "130.5360°", "325.0288°",
    "15.72125391 rev/day", "56353", "7",
  ]
}

test "every column is numbered, and has its own character" {
  tab = open_tab("/")
  numbers = List.filled_by(69, index => "{index + 1}")
  expect tab.texts(css(".ruler .column")) == numbers + numbers
  expect tab.texts(css("[data-field=eccentricity] .column")).join(" ") == "27 28 29 30 31 32 33"
  expect tab.texts(css("[data-field=eccentricity] .character")).join("") == "6877146"
}

test "the extremes that can be written are all drawn and explained" {
  set_time_limit(120s)

  second = each(
    "2 08195   0.0000   0.0000 0000000   0.0000   0.0000 99.99999999    00",
    "2 08195 180.0000 360.0000 9999999 360.0000 360.0000  0.00000001999990",
    "2 08195  90.0000  35.0000 9999999  90.0000 180.0000 99.99999999999990",
  )
  tab = open_tab("/")
  tab.type(box, "1 08195S          56366.99999999 -.99999999 -99999+9 -99999+9      00\n{second}")
  expect tab.is_visible("Satellite 8195")
  for field in Field.all {
    tab.click(css("[data-field={field.name}]"))
    expect tab.count(css(".role")) == 1 and tab.count(css("[d*=NaN], [x=NaN], [cx=NaN]")) == 0
    expect not tab.has_text(css("main"), "NaN")
  }
}

test "the page fits a phone" {
  set_time_limit(120s)

  tab = open_tab("/")
  tab.resize(360, 740)
  expect not tab.overflows_horizontally(css("html"))
}

test "the page survives being used at random" {
  set_time_limit(120s)

  tab = open_tab("/")
  tab.set_frame_rate(4)
  tab.run_random_steps(60)
}

test "each slider is read out as the value that's shown beside it" {
  set_time_limit(120s)

  tab = open_tab("/")
  for field in Field.all {
    tab.click(css("[data-field={field.name}]"))
    if tab.count(css(".what-if")) == 0 { continue }
    tab.type(field_slider, "123")
    expect tab.attribute(field_slider, "aria-valuetext") == tab.texts(css(".reading .restored"))[0]
  }

  tab.type("Time since the epoch", "90")
  expect tab.attribute("Time since the epoch", "aria-valuetext") == tab.texts(css(".when"))[0]
  expect tab.count(css("[type=range]:not([aria-valuetext])")) == 0
}
