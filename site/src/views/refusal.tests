import test_tabs { css }
import ../examples { Example }
import ../samples { molniya_with }
import ./helpers { alerts, box, open_with }

with test_tabs

test "collapsed spaces are reported, and nothing is decoded until they're back" {
  tab = open_with(molniya_with("  ", " "))
  tab.type(box, tab.value(box).replace("  ", " "))
  advice = "Its spaces seem to have been collapsed, as web pages and email do. Copy it again from plain text."
  expect alerts(tab) == [
    "Line 1 has 62 columns, not 69, and stops lining up at column 17. {advice}",
    "Line 2 has 66 columns, not 69, and stops lining up at column 11. {advice}",
  ]
  expect tab.count(css(".restored")) == 0

  tab.type(box, Example.molniya.text())
  expect alerts(tab) == [] and tab.count(css(".ruler .restored")) == 22
}

test "a character that's out of place is named, and its column is marked" {
  tab = open_with(molniya_with("279.0717", "279.O717"))
  expect alerts(tab) == ["Line 2 has “O” in column 22, where there should be a digit."]
  expect tab.texts(css(".misfit .column")) == ["22"]
}

test "a character that only looks right is named too" {
  tab = open_with(molniya_with("11873-3", "11873−3"))
  expect alerts(tab) == ["Line 1 has a typeset dash in column 60. Only plain ASCII belongs."]
  expect tab.texts(css(".misfit .column")) == ["60"]
}

test "a missing line and a stray one are each reported as that" {
  first = Example.molniya.satellite().set.one.text()
  tab = open_with(molniya_with("{first}\n", ""))
  expect tab.texts(css(".verdict"))
    == ["There’s only one line of elements. A set has two, which begin with 1 and 2."]
  expect alerts(tab) == []

  tab.type(box, molniya_with("MOLNIYA 2-14", " {first}"))
  expect tab.texts(css(".verdict"))
    == ["There are 3 lines. Paste one set at a time: two lines, and perhaps a name above them."]
  expect tab.count(css(".restored")) == 0
}

test "an impossible number is refused" {
  tab = open_with(molniya_with(" 64.1586", "264.1586"))
  expect tab.is_visible("Inclination (line 2, columns 9–16) has to be from 0° to 180°.")
}

test "a wrong digit fails its line's check" {
  tab = open_with(molniya_with("64.1586", "64.1589"))
  expect alerts(tab) == [
    "Line 2 fails its check. Its digits and minus signs add up to 229, so it should end in 9, not 6. Don’t trust the figures below.",
  ]
  expect tab.texts(css(".check")) == ["✓", "✗"]
}
