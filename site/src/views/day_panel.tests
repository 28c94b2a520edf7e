import test_tabs { BrowserTab, css, open_tab }
import ../helpers { conditions_of, desk_for, job_with }
import ../job { Job }
import ../page_helpers {
  begin_edit, converter, day_briefing_on, day_shows, drawn, is_day_of, leak, leave_out, listed,
  open_desk, pitch_motor, slider, slip_ring, wind_vane,
}

with test_tabs

fn calls(tab: BrowserTab) -> Text {
  tab.texts(css(".calls li")).map(call => Text(call.cut_text(": ").0)).join(", ")
}

fn set_miles_across(tab: BrowserTab, miles: Int) {
  tab.type("Miles across", "{miles}")
  tab.press("enter")
}

test "in the closing window, the converter is done before the pitch motor" {
  tab = open_tab("/")
  expect is_day_of(tab, [converter, pitch_motor])
  expect day_shows(tab, ".day-saved") == "976 MWh"
    and day_shows(tab, ".margin") == "Fragile · to +0%"
  expect tab.texts(css(".calls li")) == [
    "06:00 Sail", "06:45 Drop off at A03: {converter}", "09:15 Fetch at A03: {converter}",
    "10:15 Drop off at B07: {pitch_motor}", "15:30 Fetch at B07: {pitch_motor}", "17:00 Home",
  ]
  expect day_shows(tab, ".chance") == "Last chance 15:30 | Last chance 15:30"
  expect day_shows(tab, ".in-hand") == "6 h 15 min in hand | No time in hand"
}

test "the day follows the slider" {
  tab = open_tab("/")
  for percent in [1, 16] {
    tab.type(slider, "{percent}")
    expect is_day_of(tab, [converter, leak, slip_ring])
    expect day_shows(tab, ".day-saved") == "845 MWh"
      and day_shows(tab, ".margin") == "Fair · to +16%"
  }

  for percent in [17, 27] {
    tab.type(slider, "{percent}")
    expect is_day_of(tab, [converter, leak]) and day_shows(tab, ".day-saved") == "709 MWh"
  }

  for (percent, title) in [(28, converter), (40, converter), (41, slip_ring), (50, slip_ring)] {
    tab.type(slider, "{percent}")
    expect is_day_of(tab, [title])
    expect day_shows(tab, ".day-times").starts_with(tab.texts(css("#fits .times"))[0])
  }
}

test "everyone waits out the squall in the boat" {
  tab = open_tab("/")
  tab.click("Midday squall")
  expect is_day_of(tab, [converter, leak, slip_ring]) and day_shows(tab, ".day-saved") == "845 MWh"
  expect calls(tab)
    == "07:15 Sail, 08:00 Drop off at A03, 10:30 Fetch at A03, 14:30 Drop off at C02, 15:30 Drop off at A12, 17:30 Fetch at A12, 18:30 Fetch at C02, 20:00 Home"
  expect day_shows(tab, ".in-hand") == "No time in hand | No time in hand | No time in hand"
}

test "in the easing swell, a heavier boat gets out sooner and takes the pitch motor" {
  tab = open_tab("/")
  tab.click("Easing swell")
  expect listed(tab).size == 10 and is_day_of(tab, [converter, leak, slip_ring])
  expect day_shows(tab, ".day-saved") == "845 MWh"
  expect day_shows(tab, ".day-times") == "11:45–19:30 · 7 h 45 min at sea"
  expect day_shows(tab, ".margin") == "Fragile · to +7%"

  tab.click("Heavy SWATH")
  expect listed(tab).size == 11 and is_day_of(tab, [pitch_motor, converter])
  expect day_shows(tab, ".day-saved") == "976 MWh"
  expect day_shows(tab, ".day-times") == "08:00–19:45 · 11 h 45 min at sea"
  expect day_shows(tab, ".margin") == "Fair · to +11%"
}

test "a fifth technician lets four jobs into the closing window" {
  tab = open_tab("/")
  tab.type("Technicians", "5")
  expect day_shows(tab, ".day-saved") == "1,421 MWh"
  expect calls(tab)
    == "06:00 Sail, 06:45 Drop off at A03, 07:45 Drop off at C02, 09:15 Fetch at A03, 10:15 Drop off at B07, 11:30 Fetch at C02, 12:30 Drop off at A12, 14:30 Fetch at A12, 15:30 Fetch at B07, 17:00 Home"
  expect tab.texts(css(".day-job")) == [converter, leak, pitch_motor, slip_ring]
  expect tab.texts(css(".chance strong")) == ["14:30", "14:45", "15:30", "14:30"]

  briefing = day_briefing_on(tab)
  expect briefing[2..12].map(line => line.cut_text(" (").0.replace("  ", " "))
    == tab.texts(css(".calls li"))
  expect briefing
      .filter_map(line => line.strip_prefix("The last chance to leave is "))
      .map(rest => rest.first_bytes(5))
    == ["14:30", "14:45", "15:30", "14:30"]
}

test "each holder of a skill lets another team out, while there are the hands" {
  tab = open_tab("/")
  tab.click("Settled")
  tab.type("Technicians", "6")
  tab.type("Home by", "12:00")
  expect is_day_of(tab, [converter]) and day_shows(tab, ".day-saved") == "400 MWh"
  tab.type("How many hold Electrical", "2")
  expect is_day_of(tab, [converter, slip_ring]) and day_shows(tab, ".day-saved") == "536 MWh"
  expect day_shows(tab, ".day-times").ends_with(" · 5 h 15 min at sea")
  tab.type("How many hold Electrical", "3")
  expect is_day_of(tab, [converter, slip_ring, wind_vane])
    and day_shows(tab, ".day-saved") == "596 MWh"
  expect day_shows(tab, ".day-times") == "06:00–12:00 · 6 h at sea"
  tab.type("Technicians", "4")
  expect day_shows(tab, ".day-saved") == "536 MWh"
}

test "a job that needs no skill doesn't wait for the only electrician" {
  tab = open_tab("/")
  tab.click("Settled")
  tab.type("Home by", "12:00")
  expect day_shows(tab, ".day-saved") == "400 MWh"
  begin_edit(tab, slip_ring)
  tab.click(css("dialog label", text: "Electrical"))
  tab.click("Save")
  expect is_day_of(tab, [converter, slip_ring]) and day_shows(tab, ".day-saved") == "536 MWh"
  expect day_shows(tab, ".day-times") == "06:00–11:15 · 5 h 15 min at sea"
  expect day_briefing_on(tab)
    .join("\n")
    .contains("A12: {slip_ring}\n2 technicians. Skills: none needed.\n")
}

fn has_four_short_jobs(tab: BrowserTab, time_at_sea: Str) -> Bool {
  is_day_of(tab, [converter, leak, slip_ring, wind_vane])
    and day_shows(tab, ".day-saved") == "906 MWh"
    and day_shows(tab, ".day-times").ends_with(" · {time_at_sea} at sea")
}

test "a longer hop, or a shared turbine, takes the pitch motor out of the day" {
  tab = open_tab("/")
  first_calls = calls(tab)
  set_miles_across(tab, 7)
  expect calls(tab) == first_calls
  set_miles_across(tab, 8)
  expect has_four_short_jobs(tab, "10 h 45 min")
  set_miles_across(tab, 3)
  begin_edit(tab, converter)
  tab.type("Turbine", "b07")
  tab.click("Save")
  expect has_four_short_jobs(tab, "10 h")
}

test "a job that's left out stays listed, and Undo puts it back in the day" {
  tab = open_tab("/")
  first_calls = calls(tab)
  leave_out(tab, pitch_motor)
  expect listed(tab)[0] == pitch_motor and tab.count(css("#fits .job")) == 9
  expect has_four_short_jobs(tab, "10 h")
  tab.click("Undo")
  expect calls(tab) == first_calls and not tab.is_checked("Leave out")
}

test "a mark shows in a second tab, and outlasts a reload" {
  (tab, other) = (open_tab("/"), open_tab("/"))
  leave_out(tab, pitch_motor)
  tab.reload()
  for page in [tab, other] {
    expect page.texts(css("#fits .job:first-child .left-out")) == ["Left out"]
    expect has_four_short_jobs(page, "10 h")
  }
}

test "with every job left out there's no day, and the page says why" {
  tab = open_tab("/")
  for title in listed(tab) { leave_out(tab, title) }
  expect is_day_of(tab, []) and tab.count(css("#day .lane")) == 0
  expect not tab.is_visible("Copy the day's briefing")
  expect day_shows(tab, ".no-day")
    == "There's no day to plan, because every job that fits is left out."
}

test "the day's briefing has the calls, and all that each team needs" {
  tab = open_tab("/")
  expect day_briefing_on(tab) == [
    "The day: 2 jobs (Catamaran), Tuesday 2 March",
    "",
    "06:00  Sail (up to 18.0 m/s · 2.2 m, until home)",
    "06:45  Drop off at A03: {converter}",
    "09:15  Fetch at A03: {converter}",
    "10:15  Drop off at B07: {pitch_motor}",
    "15:30  Fetch at B07: {pitch_motor}",
    "17:00  Home",
    "",
    "A03: {converter}",
    "2 technicians. Skills: Electrical.",
    "06:45–07:15  Climb aboard (unbroken, up to 15.0 m/s · 1.5 m)",
    "07:15–08:30  Find the fault (can pause, up to 17.0 m/s · 2.2 m)",
    "08:30–09:15  Test under load (unbroken, up to 17.0 m/s · 2.2 m)",
    "09:15–09:45  Leave the turbine (unbroken, up to 15.0 m/s · 1.4 m)",
    "The limits for leaving hold for the whole stay, 07:15–09:45.",
    "The last chance to leave is 15:30, which is 6 h 15 min in hand after the planned 09:15.",
    "",
    "B07: {pitch_motor}",
    "3 technicians. Skills: Mechanical, Rigging.",
    "10:15–10:45  Climb aboard (unbroken, up to 15.0 m/s · 1.5 m)",
    "10:45–11:45  Hoist the new motor (unbroken, up to 10.0 m/s · 1.6 m)",
    "11:45–14:45  Change the motor (can pause, up to 17.0 m/s · 2.2 m)",
    "14:45–15:30  Lower the old motor (unbroken, up to 10.0 m/s · 1.6 m)",
    "15:30–16:00  Leave the turbine (unbroken, up to 15.0 m/s · 1.4 m)",
    "The limits for leaving hold for the whole stay, 10:45–16:00.",
    "The last chance to leave is 15:30, as planned, so there's no time in hand.",
    "",
    about_last_chances,
  ]
  expect tab.has_text(css("#day footer"), "Jobs not yet begun would be given up.")
  tab.type(slider, "20")
  expect day_briefing_on(tab)[1] == "This supposes weather 20% worse than forecast."
}

test "the lanes draw the boat's legs and transfers, and each team's stay and last chance" {
  tab = open_tab("/")
  expect drawn(tab, ".boat-lane", "[data-activity=sailing]") == [(24, 27), (39, 41), (64, 68)]
  expect drawn(tab, ".boat-lane", "[data-activity=climbing]") == [(27, 29), (41, 43)]
  expect drawn(tab, ".boat-lane", "[data-activity=leaving]") == [(37, 39), (62, 64)]
  expect drawn(tab, ".teams li:last-child", ".stage")
    == [(41, 43), (43, 47), (47, 59), (59, 62), (62, 64)]
  expect drawn(tab, ".teams li:first-child", ".latest") == [(62, 62)]
}

test "the day warns if its sailing time gives out before its jobs do" {
  // To be off before the sea rises, a team is either aboard in the 12 m/s at 08:00, against a limit
  // of 16, or takes a shorter trip and climbs in it, against a limit of 15.
  var conditions = conditions_of("..w...........")
  for hour in 0..24 {
    conditions.forecast.hours[hour].waves = if hour < 13 { 0.5 } else { 1.2 }
  }

  tab = open_desk(desk_for(conditions, [job_with(1, :lifting, 4), job_with(2, :lifting, 4)]))
  expect day_shows(tab, ".margin") == "Sturdy · to +33%"
  expect day_shows(tab, ".sailing-margin") == "Sailing at 07:30, only to +25%"
  expect day_shows(open_tab("/", browser: "other"), ".sailing-margin") == ""
}

test "only the first twenty candidates count, and the page says so" {
  // The last job is the only one that's quick enough to be done as well as another.
  var jobs = List.filled_by(20, i => job_with(i + 1, :inside, 10))
  jobs.push(Job { ..job_with(21, :inside, 1, percent_lost: 50), title: "Quick" })
  tab = open_desk(desk_for(conditions_of("......."), jobs))
  expect is_day_of(tab, ["Job 1"]) and tab.has_text(css(".too-many"), "only the first 20 count")
  leave_out(tab, "Job 20")
  expect is_day_of(tab, ["Job 1", "Quick"]) and tab.count(css(".too-many")) == 0
}
