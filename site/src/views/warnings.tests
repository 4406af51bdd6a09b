import test_tabs { open_tab }
import ./helpers { alerts, open_edited }

with test_tabs

test "an orbit that passes inside the Earth is flagged" {
  tab = open_tab("/")
  expect alerts(tab) == []
  tab.click("Falling rocket")
  expect alerts(tab)
    == ["This orbit passes inside the Earth. Its lowest point is 48.6 km underground."]
}

test "a failed check doesn't hide that flag" {
  tab = open_edited("6877146", "8000000")
  expect alerts(tab).size == 2
  expect alerts(tab)[1]
    == "This orbit passes inside the Earth. Its lowest point is 1,064.8 km underground."
}

test "an orbit that only just clears the ground gets a warning" {
  tab = open_edited("6877146", "7580000")
  expect alerts(tab).last() == "This orbit dips into the atmosphere, to 51.0 km, so it won’t last."
}
