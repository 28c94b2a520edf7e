import test_tabs { css, open_tab }
import ../page_helpers {
  charted, converter, open_on_touch_screen, point_at_wind, slider, slip_ring, waves_chart,
  wind_chart,
}

with test_tabs

test "the charts and each activity's windows are the forecast's" {
  tab = open_tab("/")
  expect charted(tab, "wind")[11..14] == ["8.6", "10.4", "9.2"]
  expect charted(tab, "waves")[11..14] == ["1.0", "1.1", "1.2"]
  expect tab.has_text(css("[data-measure=wind] .peak"), "19.4 m/s")

  // Lifting is held to 10 m/s, which the wind passes at noon and again from 16:00.
  expect tab.count(css("#forecast [data-activity=lifting] .window")) == 2
  expect tab.count(css(`[data-tip="Lifting, 05:00–12:00"]`)) == 1
  expect tab.count(css(`[data-tip="Lifting, 13:00–16:00"]`)) == 1
  expect tab.count(css(`[data-tip="Leaving, 06:00–16:00"]`)) == 1
}

test "choosing another sample forecast changes the list" {
  tab = open_tab("/")
  tab.click("Settled")
  expect tab.attribute("Settled", "aria-pressed") == "true"
  expect tab.texts(css("#left-off .title")) == ["Remake the cable joint"]
}

test "a gale that's drawn across the day empties the list" {
  tab = open_tab("/")
  point_at_wind(tab, 6.0, 23.9)
  tab.pointer_down()
  tab.point_at(wind_chart, tab.bounding_box(wind_chart).width * 19.5 / 24.0, -30.0)
  tab.pointer_up()
  expect charted(tab, "wind")[19..21] == ["24.0", "17.2"]
  expect tab.is_visible("Nothing fits. The boat stays in harbor.")

  // Moving the pointer afterward draws nothing.
  point_at_wind(tab, 5.0, 1.0)
  expect charted(tab, "wind")[5] == "9.3"
}

test "Escape takes back a line that's still being drawn" {
  tab = open_tab("/")
  point_at_wind(tab, 9.0, 12.0)
  tab.pointer_down()
  expect charted(tab, "wind")[9] == "12.0"
  tab.press("escape")
  point_at_wind(tab, 10.0, 12.0)
  tab.pointer_up()
  expect charted(tab, "wind")[9..11] == ["6.8", "7.4"]
}

test "a line is one step for Undo, and is drawn on the forecast and not on the worse weather" {
  tab = open_tab("/")
  tab.type(slider, "50")
  point_at_wind(tab, 8.0, 12.0)
  tab.pointer_down()
  for hour in 9..=14 { point_at_wind(tab, F64(hour), 12.0) }
  tab.pointer_up()
  tab.type(slider, "0")
  expect charted(tab, "wind")[7..10] == ["7.6", "12.0", "12.0"]
  tab.click("Undo")
  expect charted(tab, "wind")[7..10] == ["7.6", "7.0", "6.8"] and tab.is_disabled("Undo")
}

test "a finger that turns out to be scrolling changes nothing" {
  tab = open_on_touch_screen()
  tab.finger_down(wind_chart, 5.0, 5.0)
  expect charted(tab, "wind")[0] != "12.4"
  tab.cancel_touch()
  expect charted(tab, "wind")[0] == "12.4" and tab.is_disabled("Undo")
}

test "a bar's height is its share of the chart" {
  tab = open_tab("/")
  chart = tab.bounding_box(wind_chart)
  bar = tab.bounding_box(css("[data-measure=wind] .hour:nth-child(2) .entered"))
  expect (bar.height - chart.height / 2.0).abs() < 0.1  // It's 12 m/s, of 24.
}

test "waves are drawn on their own scale, and leave the wind alone" {
  tab = open_tab("/")
  box = tab.bounding_box(waves_chart)
  tab.point_at(waves_chart, box.width * 9.5 / 24.0, box.height / 4.0)
  tab.pointer_down()
  tab.pointer_up()
  expect charted(tab, "waves")[8..11] == ["1.0", "3.0", "0.9"]
  expect charted(tab, "wind")[9] == "6.8"
}

test "the list follows a line that's still being drawn, with the slider applied to it" {
  tab = open_tab("/")
  tab.type(slider, "12")
  expect tab.count(css("#fits .title")) == 6

  // A crew could climb aboard in 14 m/s, but not in 12% more.
  point_at_wind(tab, 6.0, 14.0)
  tab.pointer_down()
  point_at_wind(tab, 19.0, 14.0)
  expect charted(tab, "wind")[12] == "15.7" and tab.count(css("#fits .title")) == 0
  expect tab.texts(css("#lost .title")) == [converter, slip_ring]
  expect tab.is_disabled("Undo")
}

test "Undo in the middle of a line isn't overwritten when the line ends" {
  tab = open_tab("/")
  tab.click("Settled")
  point_at_wind(tab, 9.0, 12.0)
  tab.pointer_down()
  tab.press("ctrl+z")
  tab.pointer_up()
  expect tab.attribute("Closing window", "aria-pressed") == "true"
}

test "the forecast's own bar stays its height under the worse one" {
  tab = open_tab("/")
  tab.type(slider, "50")
  for (bar, height) in [(".entered", 50), (".raised", 75)] {
    style = tab.attribute(css("[data-measure=wind] .hour:nth-child(2) {bar}"), "style") else ""
    expect style.contains("height: {height}%")
  }
}

test "a thumb that brushes the wind chart doesn't turn the waves being drawn into wind" {
  tab = open_on_touch_screen()
  wind = charted(tab, "wind")
  tab.finger_down(waves_chart, 200.0, 35.0)
  tab.finger_down(wind_chart, 20.0, 5.0, finger: 2)
  tab.finger_move(waves_chart, 500.0, 35.0)
  tab.finger_up()
  tab.finger_up(finger: 2)
  expect charted(tab, "wind") == wind
  expect charted(tab, "waves")[12] == "2.0"
}

test "a line is what its own finger draws, whatever another finger does meanwhile" {
  set_time_limit(5m)
  (chart, other) = (each(wind_chart, waves_chart), each(wind_chart, waves_chart))
  other_finger = each("rests", "taps", "slides")
  tab = open_on_touch_screen()
  tab.finger_down(chart, 200.0, 5.0)
  tab.finger_move(chart, 500.0, 20.0)
  tab.finger_up()
  drawn_alone = tab.texts(css(".value"))
  tab.click("Undo")
  expect tab.texts(css(".value")) != drawn_alone

  tab.finger_down(chart, 200.0, 5.0)
  tab.finger_down(other, 20.0, 60.0, finger: 2)
  if other_finger == "slides" { tab.finger_move(other, 120.0, 60.0, finger: 2) }
  if other_finger != "rests" { tab.finger_up(finger: 2) }
  tab.finger_move(chart, 500.0, 20.0)
  tab.finger_up()
  if other_finger == "rests" { tab.finger_up(finger: 2) }
  expect tab.texts(css(".value")) == drawn_alone
}

test "on a narrow phone, each sample's button is whole and inside the card" {
  tab = if each(true, false) { open_on_touch_screen() } else { open_tab("/") }
  tab.resize(each(320, 375), 800)
  (card, buttons) =
    (tab.bounding_box(css("#forecast")), tab.bounding_boxes(css(".segmented button")))
  expect buttons.size == 4
  for button in buttons {
    expect card.x <= button.x and button.x + button.width <= card.x + card.width
  }

  expect not tab.overflows_horizontally(css("html, .segmented, .segmented button"))
}
