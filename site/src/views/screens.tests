// A warning that's drawn can still be hidden by a style, so these look for each on many screens.
import test_tabs { BoundingBox, BrowserTab, css, open_blank_tab }
import ../examples { Example }
import ../samples { falling, molniya_with }
import ./helpers { alerts, field_slider, open_with }

with test_tabs

// These ten have a width on each side of every breakpoint in the styles, and a phone on its side.
const screens: List<(Int, Int)> = [
  (320, 568), (390, 844), (560, 800), (561, 800), (700, 900), (701, 900), (844, 390), (1000, 700),
  (1001, 700), (1920, 1080),
]

// A test that starts with this is run twice, with a mouse and with a touch screen.
fn open_on_each_device(text: Str) -> BrowserTab {
  open_with(text, has_touch_screen: each(false, true))
}

// Whether there's room for a line of text, and none of it is cut off.
fn is_readable(text: BoundingBox, within: BoundingBox) -> Bool {
  text.width >= 150.0
    and text.height >= 20.0
    and text.x >= within.x
    and text.x + text.width <= within.x + within.width
    and text.y >= within.y
    and text.y + text.height <= within.y + within.height
}

test "the flag is whole on every screen, and clear of the name and the buttons" {
  set_time_limit(120s)

  name = each("MINOTAUR R/B", "MINOTAUR ROCKET BODY, FOURTH STAGE")
  tab = open_on_each_device(Example.falling.text().replace("MINOTAUR R/B", name))
  for (width, height) in screens {
    tab.resize(width, height)
    expect alerts(tab)
      == ["This orbit passes inside the Earth. Its lowest point is 48.6 km underground."]
    flag = tab.bounding_box(css(".flag"))
    expect is_readable(flag, within: tab.bounding_box(css(".viewer")))
    expect not flag.overlaps(tab.bounding_box(css(".viewer > header")))
    expect not tab.overflows_horizontally(css("html"))
  }
}

test "on a phone, the flag leaves the globe and the N clear" {
  tab = open_on_each_device(Example.falling.text())
  tab.resize(390, 844)
  flag = tab.bounding_box(css(".flag"))
  expect not flag.overlaps(tab.bounding_box(css(".globe")))
  expect not flag.overlaps(tab.bounding_box(css(".label", text: "N")))
}

test "the flag doesn't move the slider that raised it" {
  set_time_limit(120s)

  tab = open_on_each_device(Example.molniya.text())
  tab.click("Eccentricity")
  for (width, height) in screens {
    tab.resize(width, height)
    before = tab.bounding_box(css(".viewer")).height
    tab.type(field_slider, "700")
    expect alerts(tab) == [] and tab.bounding_box(css(".viewer")).height == before
    tab.type(field_slider, "800")
    expect alerts(tab).size == 1 and tab.bounding_box(css(".viewer")).height == before
    tab.click("Undo changes")
  }
}

test "the warning of a fall is whole on every screen, by the time, and doesn't move the slider" {
  set_time_limit(120s)

  tab = open_on_each_device(falling)
  tab.click("Mean motion")
  for (width, height) in screens {
    tab.resize(width, height)
    tab.type(field_slider, "1400")
    before = tab.bounding_box(css(".viewer")).height
    expect alerts(tab) == []
    tab.type(field_slider, "1690")
    (viewer, warning) = (tab.bounding_box(css(".viewer")), tab.bounding_box(css(".reentry")))
    expect viewer.height == before and is_readable(warning, within: viewer)
    expect 0.0 < tab.bounding_box(css(".when")).y - (warning.y + warning.height) < 100.0
    for other in [".flag", ".space", ".timeline"] {
      expect not warning.overlaps(tab.bounding_box(css(other)))
    }
  }
}

test "both lines' failed checks, or their collapsed spaces, are reported on every screen" {
  set_time_limit(120s)

  (text, report) = each(
    (molniya_with("08195", "08196"), "fails its check"),
    (molniya_with("   ", " ").replace("  ", " "), "have been collapsed"),
  )
  tab = open_on_each_device(text)
  for (width, height) in screens {
    tab.resize(width, height)
    expect alerts(tab).map(alert => alert.contains(report)) == [true, true]
    page = tab.bounding_box(css("main"))
    expect tab.bounding_boxes(css("main [role=alert]"))
        .map(alert => is_readable(alert, within: page))
      == [true, true]
    expect not tab.overflows_horizontally(css("html"))
  }
}

test "on a small phone, the mean motion doesn't run into the revolution number" {
  tab = open_on_each_device(Example.station.text())
  tab.resize(each(320, 360), 640)
  expect not tab.bounding_box(css("[data-field=mean_motion] .restored"))
    .overlaps(tab.bounding_box(css("[data-field=revolutions] .restored")))
}

test "in a narrow window, the selected angle's label is inside the picture" {
  tab = open_on_each_device(Example.station.text())
  tab.resize(1001, 700)
  tab.click("Right ascension of the node")
  (label, frame) = (tab.bounding_box(css(".label.lit")), tab.bounding_box(css(".space")))
  expect label.x >= frame.x and label.x + label.width <= frame.x + frame.width
}

// Whether there's a flag in the window, with the slider in the middle of it.
fn is_flag_near_slider(tab: BrowserTab, height: Int) -> Bool {
  flags = css(".flag.danger, .underground")
  if tab.count(flags) == 0 { return false }
  slider = tab.bounding_box(field_slider)
  reach = F64(height) / 2.0
  tab.bounding_boxes(flags)
    .any(flag => flag.y >= slider.y - reach and flag.y + flag.height <= slider.y + reach)
}

test "on a phone, someone who slides the orbit into the Earth can see that they have" {
  tab = open_on_each_device(Example.molniya.text())
  tab.resize(390, 844)
  tab.click("Eccentricity")
  tab.type(field_slider, "800")
  expect is_flag_near_slider(tab, 844)
}

test "on every screen, a flag is in sight of the slider just when the orbit is inside the Earth" {
  set_time_limit(240s)

  (field, clear, inside) = each(("Eccentricity", "759", "760"), ("Mean motion", "297", "298"))
  tab = open_on_each_device(Example.molniya.text())
  tab.click(field)
  for (width, height) in screens {
    tab.resize(width, height)
    tab.type(field_slider, clear)
    expect not is_flag_near_slider(tab, height)
    tab.type(field_slider, inside)
    expect is_flag_near_slider(tab, height)
  }
}

test "on a phone, either way up, the selected angle's label is clear of the globe" {
  set_time_limit(120s)

  tab = open_on_each_device(Example.station.text())
  for (width, height) in [(320, 568), (390, 844), (700, 900), (844, 390)] {
    tab.resize(width, height)
    for (field, label) in [
      ("inclination", "i = 51.64°"), ("node", "Ω = 247.46°"), ("perigee", "ω = 130.54°"),
      ("mean_anomaly", "M = 325.03°"),
    ] {
      tab.click(css("[data-field={field}]"))
      expect tab.texts(css(".label.lit, .caption")) == [label]
      caption = tab.bounding_box(css(".caption"))
      expect is_readable(caption, within: tab.bounding_box(css(".viewer")))
      expect not caption.overlaps(tab.bounding_box(css(".space")))
    }
  }

  tab.resize(1001, 700)
  expect tab.is_visible(css(".label.lit")) and not tab.is_visible(css(".caption"))
}

test "on a phone, Kepler's table leaves no gap, and the page doesn't jump as the satellite moves" {
  set_time_limit(120s)

  tab = open_on_each_device(Example.molniya.text())
  tab.resize(390, 844)
  for example in Example.all {
    tab.click(example.label)
    (table, frame) = (tab.bounding_box(css(".guesses table")), tab.bounding_box(css(".guesses")))
    expect 0.0 <= frame.height - table.height < 10.0
    height = tab.bounding_box(css("main")).height
    for notch in ["35", "160", "340"] {
      tab.type("Time since the epoch", notch)
      expect tab.bounding_box(css("main")).height == height
    }
  }
}

test "on a small phone, perigee's explanation doesn't move its slider" {
  set_time_limit(120s)

  tab = open_on_each_device(Example.station.text())
  tab.click("Argument of perigee")
  for width in 320..=390 by 10 {
    tab.resize(width, 700)
    tab.type(field_slider, "0")
    before = tab.bounding_box(css(".inspector")).height
    tab.type(field_slider, "540")
    expect tab.bounding_box(css(".inspector")).height == before
  }
}
