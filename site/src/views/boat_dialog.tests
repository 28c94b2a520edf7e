import test_tabs { css, open_tab, role }
import ../page_helpers { listed }

with test_tabs

test "a higher limit for leaving lets the long job get off the turbine" {
  tab = open_tab("/")
  tab.click("Speed and limits")
  expect tab.value("Leaving: waves limit") == "1.4"
  tab.type("Leaving: waves limit", "1.5")
  tab.click("Save")
  expect listed(tab)[1] == "Replace the generator bearing"
  expect tab.texts(css("#forecast .limit"))[5] == "≤ 15.0 m/s · 1.5 m"
}

test "each boat keeps its own name, speed and limits" {
  tab = open_tab("/")
  tab.click("Fast launch")
  tab.click("Speed and limits")
  tab.type("Boat's name", " Petrel ")
  tab.type("Speed in knots", "40")
  tab.type("Lifting: wind limit", "7.5")
  tab.click("Save")
  expect tab.is_visible("40 kn · boards in 1.2 m")
  tab.click("Catamaran")
  expect tab.texts(css("#forecast .limit"))[2] == "≤ 10.0 m/s · 1.6 m"
  tab.click("Petrel")
  expect tab.texts(css("#forecast .limit"))[2] == "≤ 7.5 m/s · 1.1 m"
}

test "a limit that's blank or out of range isn't saved, and Cancel forgets the rest" {
  tab = open_tab("/")
  tab.click("Speed and limits")
  tab.type("Lifting: wind limit", "3")
  for nonsense in ["", "-1", "41", "1.25", "calm"] {
    tab.type("Sailing: wind limit", nonsense)
    tab.click("Save")
    expect tab.is_visible(role(:dialog))
  }

  tab.click("Cancel")
  expect tab.is_disabled("Undo")
  tab.click("Speed and limits")
  expect tab.value("Lifting: wind limit") == "10.0"
}

test "both limits can be seen on a phone" {
  tab = open_tab("/")
  tab.resize(360, 800)
  tab.click("Speed and limits")
  (field, form) = (tab.bounding_box("Leaving: waves limit"), tab.bounding_box(css("dialog form")))
  expect field.x + field.width <= form.x + form.width + 0.5
}
