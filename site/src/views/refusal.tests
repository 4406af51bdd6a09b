import test_tabs { css }
import ../examples { Example }
import ../samples { molniya_with, station_one, station_two, station_with }
import ./helpers { alerts, box, open_station, open_with }

with test_tabs

test "collapsed spaces are reported, and nothing is decoded until they're back" {
  tab = open_with(molniya_with("  ", " "))
  tab.type(box, tab.value(box).replace("  ", " "))
  advice = "Its spaces seem to have been collapsed, as web pages and email do. Copy it again from plain text."
  expect alerts(tab) == [
    "Line 1 has 62 columns, not 69, and stops lining up at column 17. {advice}",
    "Line 2 has 66 columns, not 69, and stops lining up at column 11. {advice}",
  ]
  expect tab.count(css(".restored")) == 0

  tab.type(box, Example.molniya.text())
  expect alerts(tab) == [] and tab.count(css(".ruler .restored")) == 22
}

test "a character that's out of place is named, and its column is marked" {
  tab = open_with(molniya_with("279.0717", "279.O717"))
  expect alerts(tab) == ["Line 2 has “O” in column 22, where there should be a digit."]
  expect tab.texts(css(".misfit .column")) == ["22"]
}

test "a character that only looks right is named too" {
  tab = open_with(molniya_with("11873-3", "11873−3"))
  expect alerts(tab) == ["Line 1 has a typeset dash in column 60. Only plain ASCII belongs."]
  expect tab.texts(css(".misfit .column")) == ["60"]
}

test "a missing line and a stray one are each reported as that" {
  first = Example.molniya.satellite().set.one.text()
  tab = open_with(molniya_with("{first}\n", ""))
  expect tab.texts(css(".verdict"))
    == ["There’s only one line of elements. A set has two, which begin with 1 and 2."]
  expect alerts(tab) == []

  tab.type(box, molniya_with("MOLNIYA 2-14", " {first}"))
  expect tab.texts(css(".verdict"))
    == ["There are 3 lines. Paste one set at a time: two lines, and perhaps a name above them."]
  expect tab.count(css(".restored")) == 0
}

test "lines that are swapped or run together are each reported as that" {
  tab = open_with("{station_two}\n{station_one}")
  expect tab.texts(css(".verdict"))
    == ["The lines are the wrong way round. The one that begins with 1 goes first."]
  tab.type(box, "{station_one} {station_two}")
  expect tab.texts(css(".verdict"))
    == ["The two lines seem to have been run together. Put each on a line of its own."]
}

test "damage other than collapsed spaces is named" {
  tab = open_station()
  for (damaged, report) in [
    (" {station_two}", "Line 2 begins with a space, which pushes every field out of its columns."),
    ("{station_two}0", "Line 2 has 70 columns, not 69. Something has been added to it."),
    (
      "{station_two[..68]}",
      "Line 2 has 68 columns, not 69. Something is missing at or near its end.",
    ),
    (
      station_two.replace("0006703", "006703"),
      "Line 2 has 68 columns, not 69. A space or a digit is missing, at or before column 33.",
    ),
    (station_two.replace("  ", "\t"), "Line 2 has a tab in column 8. Only plain ASCII belongs."),
  ] {
    tab.paste(box, "{station_one}\n{damaged}")
    expect alerts(tab) == [report]
  }
}

test "a mean motion of zero and a day of 367 are refused, though the lines pass their checks" {
  tab = open_with(station_with("15.72125391563537", " 0.00000000563531"))
  expect tab.texts(css(".verdict"))
    == ["Mean motion (line 2, columns 53–63) has to be more than zero."]
  expect alerts(tab) == []
  tab.paste(box, station_with("08264", "08367").replace("2927", "2921"))
  expect tab.texts(css(".verdict"))
    == ["Epoch day (line 1, columns 21–32) has to be less than 367."]
  expect alerts(tab) == []
}

test "an impossible number is refused" {
  tab = open_with(molniya_with(" 64.1586", "264.1586"))
  expect tab.is_visible("Inclination (line 2, columns 9–16) has to be from 0° to 180°.")
}

test "a wrong digit fails its line's check" {
  tab = open_with(molniya_with("64.1586", "64.1589"))
  expect alerts(tab) == [
    "Line 2 fails its check. Its digits and minus signs add up to 229, so it should end in 9, not 6. Don’t trust the figures below.",
  ]
  expect tab.texts(css(".check")) == ["✓", "✗"]
}
