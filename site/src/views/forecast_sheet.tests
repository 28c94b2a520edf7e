import test_tabs { BrowserTab, css, in_row, open_tab, role, wait }
import ../page_helpers { charted, converter, hours_grid, leak, saved_desk, slider, slip_ring }
import ../samples { Outlook }

with test_tabs

const cell_editor = css("[role=grid] input")

fn open_sheet() -> BrowserTab {
  tab = open_tab("/")
  tab.click("Type or paste")
  tab
}

// The sheet's numbers, an hour at a time.
fn in_sheet(tab: BrowserTab) -> List<Text> {
  tab.texts(css("[role=grid] td")).filter(text => not text.is_blank() and not text.has(':'))
}

fn news(tab: BrowserTab) -> Text { tab.texts(css("dialog [role=status]")).join(" | ") }

fn go_to_waves_at(tab: BrowserTab, hour: Int) {
  tab.press_in(hours_grid, "right")
  for _ in 0..hour { tab.press("down") }
}

test "a number that's typed is kept by Done, without Enter" {
  tab = open_sheet()
  tab.double_click(css("td", text: "12.0"))
  tab.type(cell_editor, "31.5")
  tab.click("Done")
  expect not tab.is_visible(role(:dialog))
  expect charted(tab, "wind")[..3] == ["12.4", "31.5", "11.5"]
}

test "two pasted columns change several hours, as one step" {
  tab = open_sheet()
  tab.click(css("td", text: "12.0"))
  tab.paste(hours_grid, "3\t0.4\n4.5\t0.6\n")
  tab.click("Done")
  expect charted(tab, "wind")[..4] == ["12.4", "3.0", "4.5", "10.8"]
  expect charted(tab, "waves")[..4] == ["2.1", "0.4", "0.6", "1.8"]
  tab.click("Undo")
  expect charted(tab, "wind")[..4] == ["12.4", "12.0", "11.5", "10.8"]
}

test "nonsense, a blank or Delete never turns an hour into a calm" {
  tab = open_sheet()
  tab.click(css("td", text: "12.0"))
  for nonsense in ["3\t0.4\n-1\t0.6", "3\t\n4\t1", "gale", "61"] { tab.paste(hours_grid, nonsense) }
  tab.press("delete")
  tab.click("Done")
  expect charted(tab, "wind")[..3] == ["12.4", "12.0", "11.5"]
  expect tab.is_disabled("Undo")
}

test "the sheet has the forecast itself, wherever the slider is" {
  tab = open_tab("/")
  tab.type(slider, "50")
  tab.click("Type or paste")
  expect tab.texts(css("[role=grid] td")).filter(text => not text.is_blank())[..3]
    == ["00:00", "12.4", "2.1"]
}

test "the cursor starts at the wind, and a paste that's a column out is refused" {
  tab = open_sheet()
  tab.paste(hours_grid, "3\t0.4")
  tab.click(css("td", text: "01:00"))
  tab.paste(hours_grid, "20\t0.5")
  expect news(tab)
    == "Nothing was changed. In 01:00, From: the times are fixed, so start at a wind cell."
  tab.click("Done")
  expect charted(tab, "wind")[..2] == ["3.0", "12.0"]
}

test "the keys reach the first wind cell as soon as the sheet is open" {
  tab = open_tab("/")
  tab.press_in("Type or paste", "enter")
  for key in ["3", "enter"] { tab.press(key) }
  expect charted(tab, "wind")[..2] == ["3.0", "12.0"]
}

test "pasted numbers are rounded, in the sheet and on the charts, as one step" {
  tab = open_sheet()
  before = saved_desk(tab)
  tab.paste(hours_grid, "7.46\t1.28\n7.50\t1.200\n8.999999999999998\t0.06\n")
  expect in_sheet(tab)[..8] == ["7.5", "1.3", "7.5", "1.2", "9.0", "0.1", "10.8", "1.8"]
  tab.click("Done")
  expect charted(tab, "wind")[..4] == ["7.5", "7.5", "9.0", "10.8"]
  expect charted(tab, "waves")[..4] == ["1.3", "1.2", "0.1", "1.8"]
  tab.click("Undo")
  expect saved_desk(tab) == before and tab.is_disabled("Undo")
}

test "one paste may have points and commas, and another tab and a reload show the same" {
  (other, tab) = (open_tab("/"), open_sheet())
  tab.paste(hours_grid, "9,6\t0,87\r\n12.25\t1,300\r\n")
  expect in_sheet(tab)[..4] == ["9.6", "0.9", "12.3", "1.3"]
  tab.reload()
  for shown in [tab, other] {
    expect charted(shown, "wind")[..3] == ["9.6", "12.3", "11.5"]
    expect charted(shown, "waves")[..3] == ["0.9", "1.3", "1.9"]
  }
}

test "a whole day that's just under the closing window is rounded to it" {
  tab = open_tab("/")
  (wind, waves) = (charted(tab, "wind"), charted(tab, "waves"))
  tab.click("Settled")
  tab.click("Type or paste")
  rows = Outlook.closing.forecast().hours.map(weather => {
    hundredths = [weather.wind, weather.waves].map(value => value.units * 10 - 2)
    hundredths.map(count => "{count / 100}.{(count % 100).zero_pad(2)}").join("\t")
  })

  expect rows[0] == "12.38\t2.08"
  tab.paste(hours_grid, rows.join("\n"))
  tab.click("Done")
  expect charted(tab, "wind") == wind and charted(tab, "waves") == waves
  expect tab.is_visible("9 of 12 jobs fit tomorrow") and tab.texts(css(".day-saved")) == ["976 MWh"]
}

// The limit for leaving is 1.4 m, and the pitch motor's team would leave at 15:30.
test "typed waves that are over a limit by any amount change the day" {
  tab = open_sheet()
  go_to_waves_at(tab, 15)
  tab.press("enter")
  tab.type(cell_editor, each("1,47", "1.41"))
  tab.click("Done")
  expect not tab.is_visible(role(:dialog)) and charted(tab, "waves")[15] == "1.5"
  expect tab.is_visible("9 of 12 jobs fit tomorrow") and tab.texts(css(".day-saved")) == ["845 MWh"]
  expect tab.texts(css(".day-job")).sorted() == [slip_ring, leak, converter]
  expect tab.texts(css(".day-times"))[0].ends_with(" · 7 h 45 min at sea")
}

test "the top of each range is taken, and nothing beyond either end" {
  set_time_limit(2m)
  tab = open_sheet()
  tab.paste(hours_grid, "59.97\t20.000")
  expect in_sheet(tab)[..2] == ["60.0", "20.0"]
  before = saved_desk(tab)
  tab.click(css("td", text: "12.0"))
  wind = each("60.06", "-0.06", "1,2,3", "1.2,3", "gale", "60.01", "-0.01", " ")
  tab.paste(hours_grid, wind)
  expect news(tab) == "Nothing was changed. In 01:00, Wind (m/s): needs a number from 0 to 60."
  tab.press("right")
  tab.paste(hours_grid, "20.07")
  expect news(tab) == "Nothing was changed. In 01:00, Waves (m): needs a number from 0 to 20."
  expect saved_desk(tab) == before
}

test "a paste with a bad cell changes nothing, and the first one is named" {
  tab = open_sheet()
  before = saved_desk(tab)
  (rest, needs) = each(
    ("7.5\tcalm", "Waves (m): needs a number from 0 to 20."),
    ("7.5\t\ngale\t1", "Waves (m): needs a number from 0 to 20."),
    ("gale\t", "Wind (m/s): needs a number from 0 to 60."),
    ("\n7.5\t1", "Wind (m/s): needs a number from 0 to 60."),
  )
  tab.paste(hours_grid, "7.46\t1.28\n{rest}")
  expect news(tab) == "Nothing was changed. In 01:00, {needs}"
  expect in_sheet(tab)[..4] == ["12.4", "2.1", "12.0", "2.0"]
  tab.click("Done")
  expect saved_desk(tab) == before and tab.is_disabled("Undo")
}

test "a typed cell that won't do is named, and stays open until it's mended" {
  set_time_limit(2m)
  tab = open_sheet()
  go_to_waves_at(tab, 15)
  tab.press("enter")
  tab.type(cell_editor, each("20,01", "calm", ""))
  if each(true, false) { tab.press("enter") } else { tab.click("Done") }
  expect news(tab) == "In 15:00, Waves (m): needs a number from 0 to 20."
  expect charted(tab, "waves")[15] == "1.4"
  tab.type(cell_editor, "2,01")
  tab.press("enter")
  expect not news(tab).contains("needs") and charted(tab, "waves")[15] == "2.1"
}

test "a typed cell that won't do is named when she goes to another" {
  tab = open_sheet()
  tab.double_click(css("td", text: "12.0"))
  tab.type(cell_editor, "gale")
  tab.click(css("td", text: "10.1"))
  expect news(tab) == "“gale” wasn't kept. In 01:00, Wind (m/s): needs a number from 0 to 60."
  tab.paste(hours_grid, "7,46")
  expect news(tab) == "Changed 1 cell"
  expect charted(tab, "wind")[..6] == ["12.4", "12.0", "11.5", "10.8", "7.5", "9.3"]
}

test "a paste changes only its own cells, and none if it runs past the end of the day" {
  tab = open_tab("/")
  tab.type("Date", "2027-03-05")
  tab.click("Type or paste")
  var expected = saved_desk(tab)
  go_to_waves_at(tab, 22)
  tab.paste(hours_grid, "0,11\n0,21\n0,31")
  expect saved_desk(tab) == expected
  tab.paste(hours_grid, "0,11\n0,21")
  expected.forecast.hours[22].waves = 0.2
  expected.forecast.hours[23].waves = 0.3
  expect saved_desk(tab) == expected
}

test "numbers that round to what's already there leave nothing to undo" {
  tab = open_sheet()
  tab.paste(hours_grid, "12,38\t2.100")
  expect in_sheet(tab)[..2] == ["12.4", "2.1"]
  tab.click("Done")
  expect tab.is_disabled("Undo")
}

test "the hint says that numbers are rounded" {
  expect open_sheet()
    .texts(css("dialog small"))[0]
    .ends_with("in each of the 24 hours. Numbers are rounded up to a tenth.")
}

fn type_waves_at_three(text: Str) -> BrowserTab {
  tab = open_sheet()
  tab.double_click(in_row("15:00", css("td", text: "1.4")))
  tab.type(cell_editor, text)
  tab
}

// What's beside the sheet is its backdrop, which counts as the dialog itself.
fn click_beside(tab: BrowserTab) {
  tab.point_at(css("dialog"), 900.0, 400.0)
  tab.pointer_down()
  tab.pointer_up()
}

fn tap_beside(tab: BrowserTab) {
  tab.finger_down(css("dialog"), 900.0, 400.0)
  tab.finger_up()
}

test "a click beside the sheet refuses a bad number, and keeps it once it's mended" {
  set_time_limit(2m)
  (typed, is_tap) = (each("2,47 m", "24,7"), each(false, true))
  tab = type_waves_at_three(typed)
  if is_tap { tap_beside(tab) } else { click_beside(tab) }
  expect tab.is_visible(role(:dialog)) and tab.value(cell_editor) == typed
  expect news(tab) == "In 15:00, Waves (m): needs a number from 0 to 20."
  expect tab.attribute(css("[aria-label=Undo]"), "disabled") is not none

  tab.type(cell_editor, "2,47")
  if is_tap { tap_beside(tab) } else { click_beside(tab) }
  expect not tab.is_visible(role(:dialog)) and charted(tab, "waves")[15] == "2.5"
  expect tab.is_visible("5 of 12 jobs fit tomorrow") and tab.texts(css(".day-saved")) == ["845 MWh"]
  expect tab.texts(css(".day-times"))[0].starts_with("06:15–14:00")
}

type WayOut =
  | enter
  | tab_key
  | done
  | other_cell
  | other_cells_editor
  | heading
  | escape_outside_the_cell
  | click_beside
  | tap_beside
  | swipe
  | back_button

fn leave_cell(tab: BrowserTab, way: WayOut) {
  match way {
    :enter => tab.press("enter")
    :tab_key => tab.press("tab")
    :done => tab.click("Done")
    :other_cell => tab.click(css("td", text: "8.8"))
    :other_cells_editor => tab.double_click(css("td", text: "8.8"))
    :heading => tab.click(css("dialog h2"))
    :escape_outside_the_cell => tab.press_in("Done", "escape")
    :click_beside => click_beside(tab)
    :tap_beside => tap_beside(tab)
    :swipe => {
      tab.finger_down(css("dialog h2"), 280.0, 10.0)
      tab.finger_move(css("dialog h2"), 0.0, 10.0)
      tab.finger_up()
    }
    :back_button => tab.fire_event(css("dialog"), "cancel")
  }

  wait(1s)
}

test "however she leaves a cell, its number is either saved or refused where she can see it" {
  set_time_limit(5m)
  (way, is_good) = (each(WayOut.all), each(true, false))
  tab = type_waves_at_three(if is_good { "2,47" } else { "2,47 m" })
  leave_cell(tab, way)
  expect saved_desk(tab).forecast.hours[15].waves == if is_good { 2.5 } else { 1.4 }
  if is_good { return }
  expect news(tab).ends_with("In 15:00, Waves (m): needs a number from 0 to 20.")
  expect news(tab).starts_with("“2,47 m” wasn't kept.") or tab.value(cell_editor) == "2,47 m"
  expect tab.bounding_box(css("dialog")).x == 0.0
}

test "a refusal lasts while she types in the next cell, until that's kept" {
  tab = type_waves_at_three("2,47 m")
  leave_cell(tab, :other_cells_editor)
  tab.type(cell_editor, "9")
  expect news(tab) == "“2,47 m” wasn't kept. In 15:00, Waves (m): needs a number from 0 to 20."
  leave_cell(tab, each(WayOut.enter, WayOut.heading))
  expect not news(tab).contains("needs") and charted(tab, "wind")[14] == "9.0"
}

test "Escape in a cell gives up that edit, and the next one closes the sheet" {
  tab = type_waves_at_three(each("2,47", "2,47 m"))
  tab.press("escape")
  expect tab.is_visible(role(:dialog)) and tab.count(cell_editor) == 0
  tab.press("escape")
  expect not tab.is_visible(role(:dialog)) and tab.is_disabled("Undo")
}

test "a sheet that's held open puts her back in the cell, so Escape can still get her out" {
  tab = type_waves_at_three("2,47 m")
  leave_cell(tab, each(WayOut.click_beside, WayOut.done, WayOut.escape_outside_the_cell))
  expect tab.is_focused(cell_editor)
  for _ in 0..2 { tab.press("escape") }
  expect not tab.is_visible(role(:dialog)) and tab.is_disabled("Undo")
}
