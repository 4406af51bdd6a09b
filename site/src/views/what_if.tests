import test_tabs { css, open_tab }
import ../examples { Example }
import ../samples { molniya_with }
import ./helpers { alerts, box, field_slider, open_with }

with test_tabs

test "changes to several fields add up, get a new check digit, and leave the paste alone" {
  tab = open_tab("/")
  tab.type(field_slider, "19")
  expect tab.texts(css(".label.lit")) == ["i = 9.50°"]
  tab.click("Mean motion")
  expect tab.value(field_slider) == "200"
  tab.type(field_slider, "100")
  expect tab.texts(css(".summary .figure"))[0] == "24 h 0 min 0 s"
  expect tab.texts(css(".viewer h2")) == ["MOLNIYA 2-14 (altered)"] and alerts(tab) == []
  expect tab.value(box) == Example.molniya.text()

  tab.click("Copy lines")
  expect tab.copied() == """
    1 08195U 75081A   06176.33215444  .00000099  00000-0  11873-3 0   813
    2 08195   9.5000 279.0717 6877146 264.7651  20.2257  1.00000000225651

    """
}

test "sliding the orbit into the Earth raises the flag, and undoing lowers it" {
  tab = open_tab("/")
  tab.click("Eccentricity")
  tab.type(field_slider, "800")
  expect alerts(tab)
    == ["This orbit passes inside the Earth. Its lowest point is 1,064.8 km underground."]
  tab.click("Undo changes")
  expect alerts(tab) == []
    and tab.value(field_slider) == "687"
    and tab.texts(css(".viewer h2")) == ["MOLNIYA 2-14"]
}

test "speeding the orbit up raises the flag at the first notch that's underground" {
  tab = open_tab("/")
  tab.click("Space station")
  tab.click("Mean motion")
  tab.type(field_slider, "1702")
  expect alerts(tab) == ["This orbit dips into the atmosphere, to 1.6 km, so it won’t last."]
  tab.type(field_slider, "1703")
  expect alerts(tab)
    == ["This orbit passes inside the Earth. Its lowest point is 0.9 km underground."]
}

test "changes don't carry over to the next set" {
  tab = open_tab("/")
  tab.type(field_slider, "19")
  tab.click("GPS")
  expect tab.texts(css(".label.lit")) == ["i = 54.73°"] and tab.is_disabled("Undo changes")
}

test "the slider can't be used to cover up a failed check" {
  expect open_with(molniya_with("64.1586", "64.1589")).is_disabled(field_slider)
}

test "a screen reader is given the angle, and not the number of the slider's notch" {
  expect open_tab("/").attribute(field_slider, "aria-valuetext") == "64.1586°"
}
