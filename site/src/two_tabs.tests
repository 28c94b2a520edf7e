// What one tab has saved is never lost to a change that another tab makes to something else.
import test_tabs { css, open_tab, role }

with test_tabs

const wind_chart = role(:img, "Wind by the hour")

test "renaming a boat keeps a limit that another tab has lowered meanwhile" {
  (tab, other) = (open_tab("/"), open_tab("/"))
  tab.click("Speed and limits")
  tab.type("Boat's name", "Petrel")
  other.click("Speed and limits")
  other.type("Lifting: wind limit", "7")
  other.click("Save")
  tab.click("Save")
  expect other.is_checked("Petrel")
  expect other.texts(css("#forecast .limit"))[2] == "≤ 7.0 m/s · 1.6 m"
}

test "a line that ends keeps the rest of a forecast that another tab has saved meanwhile" {
  (tab, other) = (open_tab("/"), open_tab("/"))
  box = tab.bounding_box(wind_chart)
  tab.point_at(wind_chart, box.width * 11.5 / 24.0, box.height / 2.0)
  tab.pointer_down()
  other.click("Midday squall")
  tab.pointer_up()
  expect other.texts(css("[data-measure=wind] .value"))[10..13] == ["9.8", "12.0", "17.6"]
}

test "Undo doesn't erase a change that was made while this tab was frozen" {
  (tab, other) = (open_tab("/"), open_tab("/", browser: "other"))
  tab.click("Settled")
  other.click("High voltage")
  tab.store(:local, "desk", other.stored(:local, "desk"), is_heard: false)
  tab.click("Undo")
  expect tab.is_checked("High voltage")
}
