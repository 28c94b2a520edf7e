// A crew is never on a turbine when it couldn't leave. This is what that does to the sample desk.
import test_tabs { BrowserTab, css, open_tab }
import ./desk { Desk }
import ./helpers { test_today }
import ./page_helpers {
  converter, leak, listed, open_desk, open_job, pitch_motor, slider, slip_ring, stage_times,
  verdict, wind_vane,
}
import ./weather { Forecast, Waves, Weather }

with test_tabs

// The wind is 5 m/s all day.
fn open_with_waves(waves_at: fn(Int) -> Waves) -> BrowserTab {
  hours = List.filled_by(24, hour => Weather { wind: 5, waves: waves_at(hour) })
  open_desk(Desk { ..Desk.sample(test_today), forecast: Forecast { hours } })
}

fn margin_of(tab: BrowserTab, title: Str) -> Text? {
  tab.texts(css("#fits .margin"))[try listed(tab).find(title)]
}

test "the squall leaves only the jobs that fit on one side of it" {
  tab = open_tab("/")
  tab.click("Midday squall")
  expect listed(tab) == [
    converter, leak, slip_ring,
    "Patch the eroded blade", wind_vane,
  ]
  expect tab.texts(css("#fits .margin")) == [
    "Sturdy · to +40%", "Fragile · to +0%", "Sturdy · to +40%", "Fragile · to +0%",
    "Sturdy · to +25%",
  ]
  expect tab.has_text(css(".advice"), "Best: “Reset the tripped converter”")
  tab.type(slider, "1")
  expect tab.texts(css("#lost .title")) == [leak, "Patch the eroded blade"]
}

test "a crew waits out the squall in the boat, and climbs in waves that it couldn't leave in" {
  tab = open_tab("/")
  tab.click("Midday squall")
  open_job(tab, leak)
  tab.type("Sailing time", "48")
  expect stage_times(tab)[..2] == ["12:00–13:00", "14:30–15:00"]
  expect verdict(tab)
    == "Sail at 12:00, home at 19:45, with 1 h 30 min of waiting. The closest call is climbing aboard at 14:30, in waves of 1.5 m against a limit of 1.5 m."
  tab.type("Sailing time", "55")
  expect verdict(tab).starts_with("Sail at 13:45, home at 20:00")
  tab.type("Sailing time", "56")
  expect verdict(tab).starts_with("Sailing at 14:00 doesn't work.")
}

test "an hour at the limit for leaving is the closest call, and one just over it drops the job" {
  pads = "Renew the yaw brake pads"
  tab = open_with_waves(hour => if hour == 12 { 1.4 } else { 1 })
  expect margin_of(tab, pads) == "Fragile · to +0%"
  open_job(tab, pads)
  expect verdict(tab).ends_with(
    "The closest call is the way off at 12:00, in waves of 1.4 m against a limit of 1.4 m for leaving."
  )

  rougher = open_with_waves(hour => if hour == 12 { 1.5 } else { 1 })
  expect rougher.texts(css("#left-off .title")).has(pads)
}

test "a job that the sea would cut off says from when, and marks those hours on its work" {
  tab = open_with_waves(hour => if hour < 10 { 1 } else { 1.8 })
  expect listed(tab) == [converter, slip_ring, wind_vane]
  expect tab.texts(css("#left-off .reason"))[0] == "No way off from 10:00"
  open_job(tab, pitch_motor)
  tab.type("Sailing time", "24")
  expect verdict(tab).ends_with("it would have no way off from 10:00.")
  expect stage_times(tab)[..4] == ["06:00–07:00", "07:00–07:30", "07:30–08:30", "No room"]

  marked = List.filled_by(
    7,
    i => tab.count(css(".stages li:nth-child({i + 1}) [data-tip='No way off, 10:00–24:00']")),
  )
  expect marked == [0, 0, 1, 1, 1, 0, 0]
}

test "in the closing window, the way off rules out no job but sets two jobs' margins" {
  tab = open_tab("/")
  expect listed(tab).size == 9
  expect margin_of(tab, converter) == "Sturdy · to +40%"
  expect margin_of(tab, "Patch the eroded blade") == "Fair · to +16%"
}

test "the hours with no way off follow the slider" {
  tab = open_tab("/")
  open_job(tab, slip_ring)
  expect tab.count(css("[data-tip='No way off, 16:00–24:00']")) == 1
  tab.type(slider, "5")
  expect tab.count(css("[data-tip='No way off, 15:00–24:00']")) == 1
}
