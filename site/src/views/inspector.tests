import test_tabs { css, open_tab }
import ../samples { molniya_with }
import ./helpers { open_with }

with test_tabs

test "each field says what it means for this satellite" {
  tab = open_tab("/")
  for (field, finding) in [
    ("classification", "It’s unclassified."),
    ("launch", "It’s piece A of launch 81 of 1975."),
    ("epoch_day", "That’s 2006-06-25 07:58:18 UTC."),
    ("inclination", "It goes with the Earth’s spin, and reaches 64.2° north and south."),
    ("eccentricity", "It climbs 36,540.7 km from perigee to apogee."),
    ("perigee", "At the epoch, it comes lowest at 63.7° south."),
    ("mean_anomaly", "At the epoch, it’s 40 min 21 s past perigee."),
    ("mean_motion", "One lap takes 718.235 minutes."),
  ] {
    tab.click(css("[data-field={field}]"))
    expect tab.texts(css(".finding")) == [finding]
  }
}

test "an orbit that's tilted past the pole goes backward" {
  tab = open_tab("/")
  tab.click("Polar")
  expect tab.is_visible("It goes against the Earth’s spin, and reaches 81.6° north and south.")
}

test "the check digit's sum is written out, with 1 for each minus sign" {
  tab = open_tab("/")
  tab.click("Check digit, line 1, column 69")
  expect tab.texts(css(".addition span")).sum(term => term.to_int() else 0) == 143
  expect tab.texts(css(".addition .minus")) == ["1", "1"]
  expect tab.is_visible("The sum is 143, which ends in 3, as the line does.")
}

test "a symbol's button selects its field on the ruler" {
  tab = open_tab("/")
  tab.click("Argument of perigee")
  expect tab.attribute(css(".field[aria-pressed=true]"), "data-field") == "perigee"
  expect tab.texts(css(".reading > span")) == ["264.7651", "→", "264.7651°"]
}

test "a launch that's padded with spaces, as in older sets, is still given in full" {
  tab = open_with(molniya_with("75081A  ", "75 81  A"))
  tab.click(css("[data-field=launch]"))
  expect tab.texts(css(".finding")) == ["It’s piece A of launch 81 of 1975."]
  expect tab.texts(css(".reading .restored")) == ["1975-081A"]
}

test "the explanations of Ω and ω give their drift, and a flagged orbit is said to have none" {
  tab = open_tab("/")
  tab.click("Space station")
  tab.click("Right ascension of the node")
  expect tab.texts(css(".drift")) == ["The Earth’s bulge makes it drift by −5.12° a day."]
  tab.click("Argument of perigee")
  expect tab.texts(css(".drift")) == ["The Earth’s bulge makes it drift by 3.82° a day."]
  tab.click("Falling rocket")
  for field in ["node", "perigee", "first_derivative"] {
    tab.click(css("[data-field={field}]"))
    expect tab.texts(css(".drift"))
      == ["This orbit passes inside the Earth, so it’s given neither drift nor decay."]
  }
}
