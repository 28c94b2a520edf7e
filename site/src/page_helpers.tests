// Opens the page on a desk of a test's own.
import json
import test_tabs { BrowserTab, open_blank_tab }
import ./desk { Desk }

pub fn open_desk(desk: Desk) -> BrowserTab {
  tab = open_blank_tab()
  tab.store(:local, "desk", json.encode(desk))
  tab.visit("/")
  tab
}
