import test_tabs { css, open_tab }
import ./examples { Example }

with test_tabs

test "the ruler shows every field of what's pasted, restored" {
  tab = open_tab("/")
  tab.type("Two-line element set", Example.station.text())
  expect tab.texts(css(".ruler .restored")) == [
    "1", "25544", "U", "1998-067A", "2008", "264.51782528", "−0.00002182", "0.00000×10⁻⁰",
    "−0.11606×10⁻⁴", "0", "292", "7",
    "2", "25544", "51.6416°", "247.4627°", "0.0006703", "130.5360°", "325.0288°",
    "15.72125391 rev/day", "56353", "7",
  ]
}

test "every column is numbered, and has its own character" {
  tab = open_tab("/")
  numbers = List.filled_by(69, index => "{index + 1}")
  expect tab.texts(css(".ruler .column")) == numbers + numbers
  expect tab.texts(css("[data-field=eccentricity] .column")).join(" ") == "27 28 29 30 31 32 33"
  expect tab.texts(css("[data-field=eccentricity] .character")).join("") == "6877146"
}

test "an example replaces what was typed, and Clear empties the box" {
  tab = open_tab("/")
  tab.type("Two-line element set", "half a")
  tab.click("GPS")
  expect tab.value("Two-line element set") == Example.gps.text()
  tab.click("Clear")
  expect tab.value("Two-line element set") == "" and tab.is_focused("Two-line element set")
  expect tab.count(css(".ruler")) == 0
}
