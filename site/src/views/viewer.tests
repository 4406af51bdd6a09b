import test_tabs { BrowserTab, css, open_tab, wait }
import vectors { Vec2, vec2 }
import ./helpers { field_slider, is_satellite_at, number }

with test_tabs

test "a drag turns the picture, until the button is let go" {
  set_time_limit(120s)

  tab = open_tab("/")
  expect is_satellite_at(tab, 8635.6, -4918.8)

  // `point_at` counts in the picture's units, and this drag is 100 pixels right and 40 down.
  pixel = 600.0 / tab.bounding_box(css(".space")).height
  tab.point_at(css(".space"), 0.0, 0.0)
  tab.pointer_down()
  tab.point_at(css(".space"), 100.0 * pixel, 40.0 * pixel)
  tab.pointer_up()
  tab.point_at(css(".space"), -100.0, 0.0)
  expect is_satellite_at(tab, 14110.1, -3076.1)
}

test "the keys turn it too, and Reset view or a new set puts it back" {
  tab = open_tab("/")
  tab.press_in(css(".space"), "left")
  expect not is_satellite_at(tab, 8635.6, -4918.8)
  tab.click("Reset view")
  expect is_satellite_at(tab, 8635.6, -4918.8)

  tab.press_in(css(".space"), "up")
  tab.click("GPS")
  tab.click("Molniya")
  expect is_satellite_at(tab, 8635.6, -4918.8)
}

test "zooming scales the Earth with the orbit, and has a limit" {
  tab = open_tab("/")
  before = number(tab, ".globe", "r")
  tab.click("Zoom in")
  expect number(tab, ".globe", "r").is_near(before * 1.5, 0.01)
  expect is_satellite_at(tab, 8635.6, -4918.8)
  for _ in 0..3 { tab.click("Zoom out") }
  expect tab.is_disabled("Zoom out")
}

test "only an orbit that goes underground has a buried part drawn" {
  tab = open_tab("/")
  expect tab.count(css(".buried")) == 0
  tab.click("Falling rocket")
  expect tab.attribute(css(".buried.behind"), "d")?.starts_with("M") == true
}

test "the buried part is labeled" {
  tab = open_tab("/")
  tab.click("Space station")
  expect not tab.texts(css(".space .label")).has("underground")
  tab.click("Falling rocket")
  expect tab.texts(css(".space .label")).has("underground")
}

test "the buried part is drawn as behind the globe only while it's on the far side" {
  tab = open_tab("/")
  tab.click("Falling rocket")
  expect corners(tab, ".buried.seen") == [] and corners(tab, ".buried.behind") != []

  // All of it is in the south, so this looks from under the South Pole.
  for _ in 0..10 { tab.press_in(css(".space"), "down") }
  expect corners(tab, ".buried.seen") != [] and corners(tab, ".buried.behind") == []
}

test "selecting a field on the ruler highlights it, and only it" {
  tab = open_tab("/")
  for (field, label) in [
    ("node", "Ω = 279.07°"),
    ("inclination", "i = 64.16°"),
    ("perigee", "ω = 264.77°"),
    ("mean_anomaly", "M = 20.23°"),
    ("eccentricity", "a·e = 18,270.3 km"),
    ("mean_motion", "a = 26,566.7 km"),
    ("epoch_day", "Greenwich = 32.90°"),
  ] {
    tab.click(css("[data-field={field}]"))
    expect tab.texts(css(".label.lit")) == [label]
  }

  tab.click(css("[data-field=drag]"))
  expect tab.count(css(".lit")) == 0
}

test "Face on looks at the inclination along the line of nodes" {
  tab = open_tab("/")
  tab.set_frame_rate(10)
  tab.click("Face on")
  wait(1s)
  expect is_satellite_at(tab, 37.5, 77.5)
}

test "Reset view interrupts the turn to face on" {
  tab = open_tab("/")
  tab.set_frame_rate(10)
  tab.click("Face on")
  wait(350ms)
  tab.click("Reset view")
  wait(1s)
  expect is_satellite_at(tab, 8635.6, -4918.8)
}

// The corners of a path, in kilometers from the Earth's center.
fn corners(tab: BrowserTab, selector: Str) -> List<Vec2<F64>> {
  path = tab.attribute(css(selector), "d") else panic("there's no such path")
  kilometers = 6378.137 / number(tab, ".globe", "r")
  plain = path.replace("h0", "").replace("M", " ").replace("L", " ")
  numbers = plain.words().list().filter_map(word => word.to_float())
  List.filled_by(numbers.size / 2, i => vec2(numbers[2 * i], numbers[2 * i + 1]) * kilometers)
}

test "face on, the ellipse that's drawn has the slider's shape, and the beads keep its time" {
  tab = open_tab("/")
  tab.set_frame_rate(4)
  tab.click("Eccentricity")
  tab.type(field_slider, "500")
  tab.click("Face on")
  wait(2s)
  ellipse = corners(tab, ".orbit.seen").map(corner => corner.length())
  expect ellipse[0].is_near(13_283.4, 20.0) and ellipse[ellipse.size / 2].is_near(39_850.1, 20.0)

  // Averaged over time, a satellite's distance is a(1 + e²/2).
  tab.click("Mean motion")
  beads = corners(tab, ".lit.dots").map(corner => corner.length())
  expect (beads.sum() / F64(beads.size)).is_near(29_887.6, 20.0)
}

fn is_over_land(tab: BrowserTab) -> Bool {
  below = corners(tab, ".plumb.dots")[0]
  corners(tab, ".land").any(dot => (dot - below).length() < 300.0)
}

test "the satellite starts over the Pacific, and is over Canada a quarter of a lap later" {
  tab = open_tab("/")
  expect not is_over_land(tab)
  tab.type("Time since the epoch", "90")
  expect is_over_land(tab)
}

test "a slider moves the ellipse, and leaves the Earth as it was" {
  tab = open_tab("/")
  land = tab.attribute(css(".land"), "d")
  tab.click("Right ascension of the node")
  tab.type(field_slider, "100")
  expect tab.attribute(css(".land"), "d") == land and not is_satellite_at(tab, 8635.6, -4918.8)
}
