import test_tabs { BrowserTab, becomes_true, css, open_tab }
import ../samples { molniya_with }

pub const box = "Two-line element set"

// Opens the page, and pastes the first example with one piece of its text changed.
pub fn open_edited(from: Str, to: Str) -> BrowserTab {
  tab = open_tab("/")
  tab.type(box, molniya_with(from, to))
  tab
}

// Types over the first line in the box, and touches no other.
pub fn rename(tab: BrowserTab, name: Str) {
  old_name = Text(tab.value(box).lines()[0])
  tab.press_in(box, "ctrl+home")
  for _ in old_name.chars { tab.press("delete") }
  for letter in name.chars { tab.press("{letter}") }
}

pub fn alerts(tab: BrowserTab) -> List<Text> { tab.texts(css("main [role=alert]")) }

pub fn number(tab: BrowserTab, selector: Str, attribute: Str) -> F64 {
  tab.attribute(css(selector), attribute)?.to_float() else panic("that attribute isn't a number")
}

// Where the satellite is drawn, in kilometers right of and above the Earth's center.
pub fn is_satellite_at(tab: BrowserTab, right: F64, up: F64) -> Bool {
  kilometers = 6378.137 / number(tab, ".globe", "r")
  (number(tab, ".satellite", "cx") * kilometers).is_near(right, 2.0)
    and (-number(tab, ".satellite", "cy") * kilometers).is_near(up, 2.0)
}

pub fn open_station() -> BrowserTab {
  tab = open_tab("/")
  tab.click("Space station")
  tab
}

pub fn show_time(tab: BrowserTab, time: Str) {
  tab.type(css("#time"), time)
  tab.click("Show")
}

// The time that's shown, and how far that is from the epoch.
pub fn time_shown(tab: BrowserTab) -> List<Text> { tab.texts(css(".when, .from-epoch")) }

pub fn set_site(tab: BrowserTab, latitude: Str, longitude: Str) {
  tab.type("Latitude", latitude)
  tab.type("Longitude", longitude)
}

// The space station, from the site of the ticket's cases.
pub fn open_site() -> BrowserTab {
  tab = open_station()
  set_site(tab, "51.5", "0")
  tab
}

pub fn look_angles(tab: BrowserTab) -> List<Text> { tab.texts(css(".look .figure")) }

// Waits for the search, and gives the cells of each pass, less its number.
pub fn passes(tab: BrowserTab) -> List<Text> {
  expect becomes_true(10s, () => tab.count(css(".searching")) == 0)
  tab.texts(css(".passes td")).chunks(5).map(cells => cells[1..].join(" | "))
}
