import test_tabs { BrowserTab, css, in_row, open_tab }
import ../helpers { conditions_of, desk_for, job_with }
import ../page_helpers { drawn, hours_grid, listed, open_desk, pitch_motor, slider }

with test_tabs

const first_row = "#fits .job:first-child .summary"

test "the ranks count from one, and the jobs that are left off say what's missed" {
  tab = open_tab("/")
  expect tab.texts(css("#fits .rank")).join("") == "123456789"

  // The bearing's 90% is 518.4 MWh, less 0.4 MW for nine and a quarter hours.
  expect tab.texts(css("#left-off .saved")) == ["576 MWh", "515 MWh", "336 MWh"]
}

test "a row draws each stage in its own color at its own time, between the ends of the shift" {
  tab = open_tab("/")
  expect drawn(tab, first_row, "[data-activity=sailing]") == [(30, 34), (57, 61)]
  expect drawn(tab, first_row, "[data-activity=lifting]") == [(36, 40), (52, 55)]
  expect drawn(tab, first_row, ".can-pause") == [(40, 52)]
  expect drawn(tab, first_row, ".off-shift") == [(0, 24), (80, 96)]
}

test "a stuck attempt is marked from when the crew is ready until it would have no way off" {
  expect drawn(open_tab("/"), "#left-off .job:nth-child(3)", ".stuck") == [(34, 64)]
}

test "a crew that can't climb aboard is marked as stuck until the boat has to be in" {
  tab = open_desk(desk_for(conditions_of("ssssXX"), [job_with(1, :inside, 4)]))
  expect drawn(tab, "#left-off .job", ".stuck") == [(28, 40)]
}

test "a stuck attempt draws the stages that it gets through, and no trip home" {
  // The bearing is 29 miles out, which takes five quarters at 24 knots.
  passages = drawn(open_tab("/"), "#left-off .job:nth-child(2)", "[data-activity=sailing]")
  expect passages == [(24, 29)]
}

test "the sailing times that work are marked, from 06:00 to the one at 09:15" {
  tab = open_tab("/")
  tab.click(css(first_row))
  expect drawn(tab, ".departure", ".workable") == [(24, 38)]
}

const worse_panel = css("[aria-label='A worse forecast']")

test "the sailing time isn't hidden under the slider when Shift+Tab goes back to it" {
  tab = open_tab("/")
  tab.resize(1280, 640)
  tab.click(css(first_row))
  tab.focus(css("#left-off .job:last-child .summary"))
  while not tab.is_focused("Sailing time") { tab.press("shift+tab") }
  expect not tab.bounding_box("Sailing time").overlaps(tab.bounding_box(worse_panel))
}

test "no control in the lists is under the slider while it has the focus, at any width" {
  set_time_limit(120s)
  tab = open_tab("/")
  tab.resize(each(360, 820, 1280), 640)
  tab.click(css(first_row))
  tab.focus(css("#left-off .job:last-child .summary"))
  while not tab.is_focused(slider) {
    expect not tab.bounding_box(css(":focus")).overlaps(tab.bounding_box(worse_panel))
    tab.press("shift+tab")
  }
}

test "a job in any list can be left out, and keeps its place with a mark" {
  tab = open_tab("/")
  tab.type(slider, "8")
  titles = tab.texts(css(".title"))
  list = each("fits", "lost", "left-off")
  tab.click(css("#{list} .job:first-child .summary"))
  tab.click("Leave out")
  expect tab.texts(css("#{list} .job:first-child .left-out")) == ["Left out"]
  expect tab.count(css(".left-out")) == 1 and tab.texts(css(".title")) == titles
  tab.click("Leave out")
  expect tab.count(css(".left-out")) == 0
}

// It's too windy to lift, apart from at 09:00, 10:00 and one later hour.
fn open_windy_day(calm_again: Int) -> BrowserTab {
  tab = open_tab("/")
  tab.click("Type or paste")
  rows =
    List.filled_by(24, hour => if [9, 10, calm_again].has(hour) { "5\t1.0" } else { "12\t1.0" })
  tab.paste(hours_grid, rows.join("\n"))
  tab.click("Done")
  tab.type("Sail from", "05:00")
  tab.type("Home by", "13:00")
  tab
}

const pitch_motors_reason = in_row(pitch_motor, css(".reason"))

test "the shift isn't blamed when the wind would hold the crew up until the day is nearly over" {
  expect open_windy_day(23).texts(pitch_motors_reason) == ["Couldn't finish in time"]
}

test "the shift is blamed when a later one would outlast the wind" {
  tab = open_windy_day(14)
  expect tab.texts(pitch_motors_reason) == ["Runs out of shift"]
  tab.type("Home by", "17:00")
  expect listed(tab).has(pitch_motor)
}

test "after the squall, the pitch motor only runs out of shift" {
  tab = open_tab("/")
  tab.click("Midday squall")
  expect tab.texts(css("#left-off .title"))[0] == pitch_motor
  expect tab.texts(css("#left-off .reason"))[0] == "Runs out of shift"
  tab.type("Home by", "22:00")
  expect listed(tab)[0] == pitch_motor
}
