import test_tabs { BrowserTab, css }
import vectors { Vec2, vec2 }
import ./helpers { lap_slider, number, open_site, passes, show_time, time_shown }

with test_tabs

// The horizon is 100 from the middle, north is up and east is to the right.
fn is_at(point: Vec2<F64>, azimuth: F64, elevation: F64) -> Bool {
  point.x.atan2(-point.y).to_degrees().floor_mod(360.0).is_near(azimuth, 0.1)
    and (90.0 - 0.9 * point.length()).is_near(elevation, 0.1)
}

fn satellite(tab: BrowserTab) -> Vec2<F64> {
  vec2(number(tab, ".in-sky", "cx"), number(tab, ".in-sky", "cy"))
}

fn track(tab: BrowserTab) -> List<Vec2<F64>> {
  path = tab.attribute(css(".track"), "d") else panic("there's no track")
  numbers = path[1..].replace("L", " ").words().list().filter_map(word => word.to_float())
  numbers.chunks(2).map(pair => vec2(pair[0], pair[1]))
}

fn open_first_pass() -> BrowserTab {
  tab = open_site()
  expect passes(tab).size == 13 and tab.count(css(".track, .in-sky")) == 0
  tab.click("Pass 1")
  tab
}

test "a chosen pass is drawn from its first second to its last, with the satellite at its highest" {
  tab = open_first_pass()
  corners = track(tab)
  expect is_at(corners[0], 212.7, 10.1) and is_at(corners[corners.size - 1], 88.7, 10.1)
  expect is_at(satellite(tab), 150.8, 28.5)
  expect corners.any(corner => (corner - satellite(tab)).length() < 0.01)
  expect tab.texts(css(".compass[y='-110']")) == ["N"]
  expect tab.texts(css(".compass[x='110']")) == ["E"]
}

test "the satellite flies along the track, which stays once it has set" {
  tab = open_first_pass()
  corners = track(tab)
  tab.type(lap_slider, "5")
  expect not is_at(satellite(tab), 150.8, 28.5)
  expect corners.any(corner => (corner - satellite(tab)).length() < 0.01)
  tab.type(lap_slider, "90")
  expect tab.count(css(".in-sky")) == 0 and track(tab) == corners
}

test "the track follows the list, and goes if no pass holds the chosen second" {
  tab = open_first_pass()
  tab.type("Lowest elevation", "20")
  expect passes(tab).size == 11 and (90.0 - 0.9 * track(tab)[0].length()).is_near(20.1, 0.1)
  tab.type("Lowest elevation", "30")
  expect passes(tab).size == 8 and tab.count(css(".track")) == 0
  expect time_shown(tab)[0] == "2008-09-20 19:56:22 UTC"
}

test "another time, another set or a bad lowest elevation takes the track away" {
  tab = open_first_pass()
  match each(0..3) {
    0 => show_time(tab, "2008-09-20 19:56:00")
    1 => tab.click("Space station")
    else => tab.type("Lowest elevation", "91")
  }

  _ = passes(tab)
  expect tab.count(css(".track")) == 0 and tab.count(css(".chart")) == 1
}
