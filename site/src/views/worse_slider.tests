import test_tabs { BrowserTab, css, open_tab }
import ../helpers { conditions_of, desk_for, job_with }
import ../page_helpers { advice_on, charted, converter, listed, open_desk, pitch_motor, slider }
import ../weather { Waves }

with test_tabs

test "a fragile job stays until its margin, and is lost just after" {
  tab = open_tab("/")

  // The pitch motor's crew is still leaving after 14:00, in waves of 1.3 m against a limit of 1.4.
  expect tab.texts(css("#fits .margin"))[0] == "Fragile · to +7%"
  tab.type(slider, "7")
  expect tab.count(css("#lost")) == 0
  tab.type(slider, "8")
  expect tab.texts(css("#lost .title")) == [pitch_motor, "Change the gearbox oil"]
  expect tab.is_visible("Lost at 8% worse") and tab.is_visible("7 of 9 left")
  expect listed(tab)[0] == converter
  expect tab.count(css("#left-off .title")) == 3
}

test "the charts show the worse weather, and the forecast comes back untouched" {
  tab = open_tab("/")
  tab.type(slider, "25")
  expect charted(tab, "wind")[12] == "13.0"
  expect charted(tab, "waves")[13] == "1.5"
  tab.type(slider, "0")
  expect charted(tab, "wind")[12] == "10.4"
  expect tab.is_visible("9 on the list")
}

test "no step of the slider adds a job, in any sample forecast" {
  tab = open_tab("/")
  for outlook in ["Closing window", "Midday squall", "Easing swell"] {
    tab.click(outlook)
    tab.type(slider, "0")
    var before = listed(tab)
    for percent in 5..=50 by 5 {
      tab.type(slider, "{percent}")
      after = listed(tab)
      expect after.all(title => before.has(title))
      before = after
    }
  }
}

test "the steps over the slider are the share of jobs that's left at each position" {
  tab = open_tab("/")
  for (percent, share) in [(7, 100), (8, 77), (9, 66), (40, 22), (50, 11)] {
    style = tab.attribute(css(".steps span:nth-child({percent + 1})"), "style") else ""
    expect style.contains("height: {share}%")
  }
}

test "the activities' windows and the boats' counts follow the slider" {
  tab = open_tab("/")
  tab.type(slider, "12")

  // The 9.2 m/s at 13:00 becomes 10.4, and only the 8.8 at 14:00 stays within 10.
  expect tab.count(css(`[data-tip="Lifting, 14:00–15:00"]`)) == 1
  expect tab.texts(css(".boat .count")) == ["6 jobs", "8 jobs", "2 jobs"]
}

// Sailing at 06:00 means waiting out the wind at 08:00. Sailing at 07:30 saves that wait, but the
// crew then leaves at 10:00, when the waves have risen to `later_waves`.
fn open_rising_sea(later_waves: Waves) -> BrowserTab {
  var conditions = conditions_of("..w......."), job = job_with(1, :lifting, 4)
  for hour in 0..24 {
    conditions.forecast.hours[hour].waves = if hour < 10 { 0.5 } else { later_waves }
  }

  job.work[0].can_pause = true
  open_desk(desk_for(conditions, [job]))
}

test "a sturdy job whose shortest trip has nothing to spare says so" {
  tab = open_rising_sea(1.2)
  expect advice_on(tab)
    == "Best: “Job 1” at A01, sailing at 07:30 to save 480 MWh. That sailing time is fragile. Move the slider up for a safer one."

  // The crew that sails at 06:00 is aboard in 12 m/s, and can leave in up to 16.
  expect tab.texts(css(".job .margin")) == ["Sturdy · to +33%"]
  expect tab.texts(css(".job .sailing-margin")) == ["Sailing at 07:30, only to +0%"]

  tab.type(slider, "1")
  expect advice_on(tab) == "Best: “Job 1” at A01, sailing at 06:00 to save 480 MWh."
  expect tab.count(css(".sailing-margin")) == 0
}

test "a sailing time's margin is counted from the forecast, and the time changes just past it" {
  tab = open_rising_sea(1.1)
  for percent in ["0", "9"] {
    tab.type(slider, percent)
    expect tab.texts(css(".job .sailing-margin")) == ["Sailing at 07:30, only to +9%"]
  }

  tab.type(slider, "10")
  expect tab.count(css(".sailing-margin")) == 0
}
