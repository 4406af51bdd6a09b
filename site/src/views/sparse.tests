// Sets that leave fields blank, or write them in a less usual way.
import test_tabs { BrowserTab, css, open_tab }
import ../examples { Example }
import ../samples { station_with }
import ./helpers { alerts, field_slider, on_ruler, open_with }

with test_tabs

const first = "1     5U          00179.78495062  .00000023                         9"
const second = "2     5  34.2682 348.7242 1859667 331.7664  19.3264 10.82419157     7"

fn passes_both_checks(tab: BrowserTab) -> Bool {
  alerts(tab) == [] and tab.texts(css(".check")) == ["✓", "✓"]
}

fn altitudes(tab: BrowserTab) -> List<Text> { tab.texts(css(".summary .figure"))[2..] }

test "a set with no second derivative is decoded" {
  tab = open_with("""
    1 11416U          86 50.28438588 0.00000140           67960-4 0  5293
    2 11416  98.5105  69.3305 0012788  63.2828 296.9658 14.24899292346978
    """)
  expect passes_both_checks(tab) and altitudes(tab) == ["799.6 km", "818.0 km"]
  expect on_ruler(tab, "second_derivative") == "not given"
  expect on_ruler(tab, "drag") == "0.67960×10⁻⁴"
  expect tab.texts(css(".when")) == ["1986-02-19 06:49:31 UTC"]
}

test "a set with four blank fields is decoded, and each is said not to be given" {
  (heading, title) = each(("", "Satellite 5"), ("VANGUARD 1\n", "VANGUARD 1"))
  tab = open_with("{heading}{first}\n{second}")
  expect passes_both_checks(tab) and altitudes(tab) == ["649.0 km", "3,859.8 km"]
  expect tab.texts(css(".viewer h2")) == [title]
  for field in ["second_derivative", "drag", "set_number", "revolutions"] {
    tab.click(css("[data-field={field}]"))
    expect on_ruler(tab, field) == "not given"
    expect tab.texts(css(".reading .restored")) == ["not given"]
    expect tab.texts(css(".finding")) == ["These columns are blank, so it’s not given."]
  }
}

test "blanks stay blank when a slider is moved and the lines are copied" {
  tab = open_with("{first}\n{second}")
  tab.type(field_slider, "19")
  expect passes_both_checks(tab) and on_ruler(tab, "revolutions") == "not given"
  tab.click("Copy lines")
  expect tab.copied() == """
    {first}
    2     5   9.5000 348.7242 1859667 331.7664  19.3264 10.82419157     6

    """
}

test "a set with a two-digit exponent is decoded" {
  tab = open_with("""
    1 53577U 22101BC  25345.55693763 -.00000288  00000+0 87000-10 0  9990
    2 53577  53.2164  89.5151 0001372  89.9326 270.1823 15.08845301183964
    """)
  expect passes_both_checks(tab) and altitudes(tab) == ["538.8 km", "540.7 km"]
  expect on_ruler(tab, "drag") == "0.87000×10⁻¹⁰"
}

test "a sparse set whose spaces were collapsed is reported as that, in both lines" {
  collapsed = [first, second].map(line => line.words().list().join(" "))
  tab = open_with(collapsed.join("\n"))
  advice = "Its spaces seem to have been collapsed, as web pages and email do. Copy it again from plain text."
  expect alerts(tab) == [
    "Line 1 has 31 columns, not 69, and stops lining up at column 4. {advice}",
    "Line 2 has 59 columns, not 69, and stops lining up at column 4. {advice}",
  ]
  expect tab.count(css(".restored")) == 0
}

test "a sparse line that's written twice is a line too many" {
  expect open_with("{first}\n{first}\n{second}").texts(css(".verdict"))
    == ["There are 3 lines. Paste one set at a time: two lines, and perhaps a name above them."]
}

test "a space inside the drag term is still refused" {
  tab = open_with(station_with("-11606-4", "-116 6-4"))
  expect alerts(tab) == ["Line 1 has a space in column 58, where there should be a digit."]
  expect tab.texts(css(".misfit .column")) == ["58"]
}
