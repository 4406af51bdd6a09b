// What typing in the box keeps, and what it starts afresh.
import test_tabs { BrowserTab, css, open_tab }
import ./helpers { box, mine, passes, rename, set_site, show_time, time_shown }

with test_tabs

const time_box = css("#time")

fn open_at_second_pass() -> BrowserTab {
  tab = open_tab("/")
  tab.paste(box, mine())
  set_site(tab, "40.7", "-74")
  show_time(tab, "2008-09-23 12:00")
  expect passes(tab).size == 16
  tab.click("Pass 2")
  tab
}

fn press_keys(tab: BrowserTab, keys: Str) {
  tab.focus(box)
  for key in keys.words() { tab.press(key) }
}

test "a trailing space or a new name keeps the time and the pass, and a new digit doesn't" {
  set_time_limit(120s)

  tab = open_at_second_pass()
  press_keys(tab, "ctrl+end space")
  rename(tab, "OURS")
  expect tab.value(box) == "{mine().replace("MINE", "OURS")} " and tab.is_visible("OURS")
  expect time_shown(tab)[0] == "2008-09-24 00:13:27 UTC"
  expect tab.value(time_box) == "2008-09-23 12:00" and tab.count(css(".toast")) == 0
  expect tab.texts(css(".passes [aria-current=true]")) == ["Pass 2"]

  press_keys(tab, "ctrl+end home {"right ".repeat(15)} shift+right 7")
  expect tab.texts(css("[data-field=inclination] .restored")) == ["51.6417°"]
  expect time_shown(tab)[1] == "at the epoch" and tab.value(time_box) == ""
}
