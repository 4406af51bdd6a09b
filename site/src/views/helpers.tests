import test_tabs { BrowserTab, css, open_tab }
import ../examples { Example }

pub const box = "Two-line element set"

// Opens the page, and pastes the first example with one piece of its text changed.
pub fn open_edited(from: Str, to: Str) -> BrowserTab {
  tab = open_tab("/")
  tab.type(box, Example.molniya.text().replace(from, to))
  tab
}

pub fn alerts(tab: BrowserTab) -> List<Text> { tab.texts(css("main [role=alert]")) }
