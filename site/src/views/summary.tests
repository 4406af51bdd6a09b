import test_tabs { css, open_tab }

test "the period, the axis and the two altitudes follow the lines" with test_tabs {
  tab = open_tab("/")
  expect tab.texts(css(".summary dt"))
    == ["Period", "Semi-major axis", "Lowest altitude", "Highest altitude"]
  expect tab.texts(css(".summary .figure"))
    == ["11 h 58 min 14 s", "26,566.7 km", "1,918.3 km", "38,458.9 km"]
  tab.click("Space station")
  expect tab.texts(css(".summary .figure"))
    == ["1 h 31 min 36 s", "6,731.0 km", "348.3 km", "357.3 km"]
}
