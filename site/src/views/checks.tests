// The check digits as they're shown: in a warning, on the ruler and in the inspector.
import test_tabs { css, open_tab }
import ../examples { Example }
import ../samples { molniya_with }
import ../tle/layout { Row }
import ./helpers { alerts, box, field_slider, open_with }

with test_tabs

fn warning(line: Int, sum: Int, stated: Int) -> Text {
  "Line {line} fails its check. Its digits and minus signs add up to {sum}, so it should end in "
    + "{sum % 10}, not {stated}. Don’t trust the figures below."
}

test "of the ten digits that a line could end in, nine get a warning and a cross" {
  (row, sum, marks) = each((Row.one, 143, "✗✓"), (Row.two, 226, "✓✗"))
  text = Example.molniya.text()
  line = text.lines()[row.number]
  tab = open_tab("/")
  for stated in 0..=9 {
    tab.paste(box, text.replace(line, "{line[..68]}{stated}"))
    if stated == sum % 10 {
      expect alerts(tab) == [] and tab.texts(css(".check")).join("") == "✓✓"
    } else {
      expect alerts(tab) == [warning(row.number, sum, stated)]
      expect tab.texts(css(".check")).join("") == marks and tab.texts(css(".check.failed")) == ["✗"]
    }
  }
}

test "a lost minus sign fails line 1" {
  expect alerts(open_with(molniya_with("11873-3", "11873+3"))) == [warning(1, 142, 3)]
}

test "when both lines fail, each gets its own warning, and the flag shows too" {
  tab = open_with(molniya_with("06176", "06177"))
  tab.paste(box, tab.value(box).replace("6877146", "8000000"))
  expect alerts(tab) == [
    warning(1, 144, 3),
    warning(2, 195, 6),
    "This orbit passes inside the Earth. Its lowest point is 1,064.8 km underground.",
  ]
  expect tab.texts(css(".check")) == ["✗", "✗"]
}

test "a slider leaves line 1's warning up, and its wrong digit in what's copied" {
  tab = open_with(molniya_with("06176", "06177"))
  tab.type(field_slider, "19")
  expect tab.texts(css(".viewer h2")) == ["MOLNIYA 2-14 (altered)"]
    and alerts(tab) == [warning(1, 144, 3)]
  tab.click("Copy lines")
  expect tab.copied() == """
    1 08195U 75081A   06177.33215444  .00000099  00000-0  11873-3 0   813
    2 08195   9.5000 279.0717 6877146 264.7651  20.2257  2.00491383225650

    """
}

test "the inspector explains each line's own check" {
  tab = open_with(molniya_with("06176", "06177"))
  tab.click("Check digit, line 1, column 69")
  expect tab.texts(css(".finding")) == ["The sum is 144, which ends in 4, but the line ends in 3."]
  tab.click("Check digit, line 2, column 69")
  expect tab.texts(css(".finding")) == ["The sum is 226, which ends in 6, as the line does."]
}

test "a wrong digit in a catalog number fails its check, and isn't blamed on a second satellite" {
  tab = open_with(molniya_with("2 08195", "2 08196"))
  expect alerts(tab) == [
    "Line 2 fails its check. Its digits and minus signs add up to 227, so it should end in 7, not 6.",
  ]
  expect tab.texts(css(".verdict"))
    == ["The catalog numbers in columns 3–7 differ, but the lines of a set have to share one."]
}

// Adding 5 takes a number's first digit out of range, and leaves most others in it.
test "a wrong digit in any column is reported against its own line, and not the other" {
  set_time_limit(480s)

  row = each(Row.one, Row.two)
  text = Example.molniya.text()
  line = text.lines()[row.number]
  tab = open_tab("/")
  for at, character in line.bytes {
    digit = character.to_digit(10) else continue
    tab.type(box, text.replace(line, "{line[..at]}{(digit + 5) % 10}{line[at + 1..]}"))
    blamed = alerts(tab).filter(alert => alert.starts_with("Line ")).map(alert => Text(alert[..6]))
    expect blamed == ["Line {row.number}"]
  }
}

test "good lines from two satellites are refused, and neither is said to fail its check" {
  tab = open_with(molniya_with(Example.molniya.text().lines()[2], Example.gps.text().lines()[2]))
  expect tab.texts(css(".verdict"))
    == ["The catalog numbers in columns 3–7 differ, but the lines of a set have to share one."]
  expect alerts(tab) == []
}

test "when a pair is refused for its numbers and both lines fail, both are named" {
  tab = open_with("""
    1 25544U 98067A   08264.51782528 -.00002182  00000-0 -11606-4 0  2920
    2 25545  51.6416 247.4627 0006703 130.5360 325.0288 15.72125391563537
    """)
  expect tab.texts(css(".verdict"))
    == ["The catalog numbers in columns 3–7 differ, but the lines of a set have to share one."]
  expect alerts(tab) == [
    "Line 1 fails its check. Its digits and minus signs add up to 157, so it should end in 7, not 0.",
    "Line 2 fails its check. Its digits and minus signs add up to 198, so it should end in 8, not 7.",
  ]
}

// None of these changes alters the last digit of its line's sum.
test "whichever number a pair is refused for, just the lines that fail are named" {
  set_time_limit(120s)

  (from, to) = each(("2 08195", "2 08159"), ("06176", "06716"), (" 64.1586", "604.1586"))
  text = molniya_with(from, to)
  tab = open_tab("/")
  for (first_end, second_end, blamed) in [
    ("813", "656", ""), ("810", "656", "1"), ("813", "650", "2"), ("810", "650", "12"),
  ] {
    tab.paste(box, text.replace(" 813", " {first_end}").replace("225656", "225{second_end}"))
    expect tab.count(css(".verdict")) == 1
    expect alerts(tab).map(alert => Text(alert.cut('.').0))
      == blamed.char_list().map(line => "Line {line} fails its check")
  }
}
