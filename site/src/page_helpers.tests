// Opens the page on a desk of a test's own, and reads back what it draws.
import json
import test_tabs { BrowserTab, css, open_blank_tab }
import ./desk { Desk }

pub fn open_desk(desk: Desk) -> BrowserTab {
  tab = open_blank_tab()
  tab.store(:local, "desk", json.encode(desk))
  tab.visit("/")
  tab
}

// Measures what's drawn in a lane, and gives each block's start and end in quarter hours.
pub fn drawn(tab: BrowserTab, row: Str, blocks: Str) -> List<(Int, Int)> {
  lane = tab.bounding_box(css("{row} .lane"))
  tab.bounding_boxes(css("{row} {blocks}")).map(box => {
    (start, end) = ((box.x - lane.x) / lane.width, (box.x + box.width - lane.x) / lane.width)
    ((start * 96.0).round().to_int_clamped(0, 96), (end * 96.0).round().to_int_clamped(0, 96))
  })
}
