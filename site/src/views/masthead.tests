import test_tabs { BoundingBox, BrowserTab, css, open_tab }
import ../page_helpers { open_on_touch_screen, slider }

with test_tabs

// The square that each rotor's blades turn in. A blade is 43 long where its hub is 5.6 across.
fn sweeps(tab: BrowserTab) -> List<BoundingBox> {
  tab.bounding_boxes(css(".masthead .rotor + circle")).map(hub => {
    reach = hub.width * 43.0 / 5.6
    (x, y) = (hub.x + hub.width / 2.0, hub.y + hub.height / 2.0)
    BoundingBox { x: x - reach, y: y - reach, width: 2.0 * reach, height: 2.0 * reach }
  })
}

test "no button lies over a turbine, the boat or the advice" {
  set_time_limit(2m)
  tab = if each(true, false) { open_on_touch_screen() } else { open_tab("/") }

  // The advice is long on the first screen, and is one short sentence at +50%.
  tab.type(slider, each("0", "50"))

  // A phone that's on its side is 844 wide.
  for width in [320, 390, 667, 819, 844, 1280] {
    tab.resize(width, 800)
    buttons = tab.bounding_boxes(css(".masthead button"))
    others = sweeps(tab)
      + tab.bounding_boxes(css(".masthead :is(.platform, .steel, .boat, .words):not(.rotor *)"))
    expect buttons.size == 3 and sweeps(tab).size == 5 and tab.count(css(".masthead .boat")) == 1
    for button in buttons {
      expect (width, others.filter(other => button.overlaps(other))) == (width, [])
      expect 0.0 <= button.x and button.x + button.width <= F64(width)
    }
  }
}

test "a chart or the slider stays put while it's dragged, though the advice gets much shorter" {
  tab = open_tab("/")
  tab.resize(each(390, 1000), 1200)
  target = each(css("[data-measure=waves] .bars"), css("[aria-label='{slider}']"))
  (box, room) = (tab.bounding_box(target), tab.bounding_box(css(".room")))
  tab.point_at(target, box.width * 0.3, 2.0)
  tab.pointer_down()
  tab.point_at(target, box.width * 0.7, 2.0)
  expect not tab.has_text(css(".advice"), "A safer bet")
  expect tab.bounding_box(css(".room")).height == room.height
  tab.pointer_up()
  expect tab.bounding_box(css(".room")).height < room.height
}
