import test_tabs { BrowserTab, css, open_tab }
import ./helpers { alerts, look_angles, number, open_site, open_station, set_site, show_time }

with test_tabs

const flagged = "This orbit passes inside the Earth, so it has no passes or look angles."

test "at first there's no site, and half of one is no mistake" {
  tab = open_station()
  expect tab.value("Latitude") == "" and tab.value("Longitude") == ""
  expect tab.value("Lowest elevation") == "10"
  tab.type(each("Latitude", "Longitude"), "5")
  expect look_angles(tab) == [] and alerts(tab) == [] and tab.count(css(".site")) == 0
}

test "the look angles and the mark on the globe are those of the time shown" {
  tab = open_site()
  show_time(tab, "2008-09-23 12:00")
  expect look_angles(tab) == ["50.7°", "−28.6°", "6,814.3 km"]
  kilometers = 6378.137 / number(tab, ".globe", "r")
  expect (number(tab, "circle.site", "cx") * kilometers).is_near(-1970.7, 0.1)
  expect (-number(tab, "circle.site", "cy") * kilometers).is_near(3158.1, 0.1)
  expect tab.count(css(".site.behind")) == 0
  show_time(tab, "2008-09-23 00:00")
  expect tab.count(css("circle.site.behind")) == 1
}

test "the site and the lowest elevation outlast a new set, but not a reload" {
  tab = open_station()
  set_site(tab, "40", "-105")
  tab.type("Lowest elevation", "25")
  tab.click("Clear")
  tab.click("Geostationary")
  expect look_angles(tab) == ["150.6°", "39.4°", "37,820.2 km"]
  expect tab.value("Lowest elevation") == "25"
  tab.reload()
  expect tab.value("Latitude") == "" and tab.value("Lowest elevation") == "10"
}

test "a bad latitude or longitude is named, and gives no look angles or mark" {
  (field, typed, limit) =
    each(("Latitude", "91", 90), ("Latitude", "north", 90), ("Longitude", "-180.1", 180))
  tab = open_site()
  tab.type(field, typed)
  expect alerts(tab) == ["{field} has to be a number of degrees from −{limit} to {limit}."]
  expect look_angles(tab) == [] and tab.count(css(".site")) == 0
}

test "a bad lowest elevation is named, and leaves the look angles" {
  tab = open_site()
  tab.type("Lowest elevation", each("-1", "90.1", "", "low"))
  expect alerts(tab) == ["Lowest elevation has to be a number of degrees from 0 to 90."]
  expect look_angles(tab) == ["12.6°", "−35.8°", "8,066.5 km"]
}

test "a flagged orbit has no look angles, and the page says why" {
  tab = open_site()
  expect not tab.is_visible(flagged)
  tab.click("Falling rocket")
  expect look_angles(tab) == [] and tab.is_visible(flagged) and tab.count(css("circle.site")) == 1
}
