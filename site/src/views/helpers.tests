// What the page tests share. The sets that they paste are in samples.tests.
import test_tabs { BrowserTab, becomes_true, css, open_blank_tab, open_tab }

pub const box = "Two-line element set"
pub const time_box = css("#time")
pub const field_slider = "Try another value"
pub const lap_slider = css(".timeline [type=range]")

// Opens the page and pastes several lines, since a single one would only be added to the box.
// `zone` is the device's, and Local time is left off.
pub fn open_with(text: Str, zone: Str? = none, has_touch_screen: Bool = false) -> BrowserTab {
  tab = open_blank_tab()
  if zone is some(name) { tab.set_time_zone(name) }
  if has_touch_screen { tab.add_touch_screen() }
  tab.visit("/")
  tab.paste(box, text)
  tab
}

pub fn open_station() -> BrowserTab {
  tab = open_tab("/")
  tab.click("Space station")
  tab
}

// The space station, from Greenwich.
pub fn open_site() -> BrowserTab {
  tab = open_station()
  set_site(tab, "51.5", "0")
  tab
}

pub fn set_site(tab: BrowserTab, latitude: Str, longitude: Str) {
  tab.type("Latitude", latitude)
  tab.type("Longitude", longitude)
}

pub fn show_time(tab: BrowserTab, time: Str) {
  tab.type(time_box, time)
  tab.click("Show")
}

// Types over the first line in the box, and touches no other.
pub fn rename(tab: BrowserTab, name: Str) {
  old_name = Text(tab.value(box).lines()[0])
  tab.press_in(box, "ctrl+home")
  for _ in old_name.chars { tab.press("delete") }
  for letter in name.chars { tab.press("{letter}") }
}

pub fn alerts(tab: BrowserTab) -> List<Text> { tab.texts(css("main [role=alert]")) }

// A field's value, with what it implies restored.
pub fn on_ruler(tab: BrowserTab, field: Str) -> Text {
  [value] = tab.texts(css("[data-field={field}] .restored")) else panic("it isn't there once")
  value
}

// The time that's shown, and how far that is from the epoch.
pub fn time_shown(tab: BrowserTab) -> List<Text> { tab.texts(css(".when, .from-epoch")) }

pub fn look_angles(tab: BrowserTab) -> List<Text> { tab.texts(css(".look .figure")) }

// Waits for the search, and gives the cells of each pass, less its number.
pub fn passes(tab: BrowserTab) -> List<Text> {
  expect becomes_true(10s, () => tab.count(css(".searching")) == 0)
  tab.texts(css(".passes td")).chunks(5).map(cells => cells[1..].join(" | "))
}

// The sentence above the passes, which says how many there are and what time they cover.
pub fn pass_count(tab: BrowserTab) -> List<Text> { tab.texts(css(".passes .count")) }

pub fn number(tab: BrowserTab, selector: Str, attribute: Str) -> F64 {
  tab.attribute(css(selector), attribute)?.to_float() else panic("that attribute isn't a number")
}

// Where the satellite is drawn, in kilometers right of and above the Earth's center.
pub fn is_satellite_at(tab: BrowserTab, right: F64, up: F64) -> Bool {
  kilometers = 6378.137 / number(tab, ".globe", "r")
  (number(tab, ".satellite", "cx") * kilometers).is_near(right, 2.0)
    and (-number(tab, ".satellite", "cy") * kilometers).is_near(up, 2.0)
}
