import test_tabs { css, open_tab, role }
import ../page_helpers {
  begin_edit, begin_new_job, briefing_on, converter, day_briefing_on, open_job, paste_over,
  pitch_motor, saved_text, stage_times, wind_vane,
}

with test_tabs

test "a new job is planned and ranked with the rest" {
  tab = open_tab("/")
  begin_new_job(tab, " Free the yaw drive ")
  tab.type("Percent of output lost", "80")
  tab.click("Add a stage")
  tab.type("Stage 2: name", "Lower the drive")
  tab.type("Stage 2: activity", "Lifting")
  tab.type("Stage 2: length", "30 min")
  tab.click("Save")
  expect tab.is_visible("“Free the yaw drive” fits, at number 2.")

  // It regains 80% of 576 MWh, and gives up 0.8 MW for three and a half hours.
  expect tab.texts(css("#fits .saved"))[1] == "458 MWh"
}

test "a new job's distance, people and skills are kept, and can rule it out" {
  tab = open_tab("/")
  begin_new_job(tab, "Change the switchgear")
  tab.type("Nautical miles out", "31")
  tab.type("Technicians needed", "3")
  tab.click(css("dialog label", text: "High voltage"))
  tab.click("Save")
  expect tab.is_visible("“Change the switchgear” is added, but doesn't fit.")
  open_job(tab, "Change the switchgear")
  expect tab.has_text(
    css(".facts"),
    "It takes 3 technicians (High voltage), 31 nautical miles out.",
  )
}

test "a form that's half filled isn't saved, and is blank the next time" {
  tab = open_tab("/")
  begin_new_job(tab, "   ")
  tab.click("Save")
  tab.type("Job", "Paint it")
  tab.type("Technicians needed", "1")
  tab.click("Save")
  tab.type("Technicians needed", "2")
  tab.click("Add a stage")
  tab.click("Save")
  expect tab.is_visible(role(:dialog))
  tab.click("Cancel")
  expect tab.is_disabled("Undo")
  tab.click("Add a job")
  expect tab.value("Job") == "" and tab.is_disabled("Remove stage 1")
}

test "letting the blade repair pause would fit it round the gust" {
  tab = open_tab("/")
  begin_edit(tab, "Mend the lightning strike")
  tab.click("Stage 2: can pause")
  tab.click("Remove stage 3")
  tab.click("Save")
  expect stage_times(tab)[3] == "08:30–12:00, 14:00–14:30"
  expect tab.is_visible("10 of 12 jobs fit tomorrow")
}

test "stages can be put in another order" {
  tab = open_tab("/")
  begin_edit(tab, wind_vane)
  tab.focus(css("dialog li:first-child button:not(.ghost)"))
  for key in ["space", "down", "space"] { tab.press(key) }
  tab.click("Save")
  expect tab.texts(css(".stages .activity"))[2..4]
    == ["Calibrate the yaw", "Fit the vane on the roof"]
}

test "every job can be removed, and Undo brings the last one back" {
  tab = open_tab("/")
  for title in tab.texts(css(".title")) {
    open_job(tab, title)
    tab.click("Remove job")
  }

  expect tab.is_visible("The backlog is empty. Add a job to see whether it fits.")
  tab.click("Undo")
  expect tab.texts(css(".title")) == ["Mend the lightning strike"]
}

test "two tabs that add, edit and remove at once lose nothing" {
  (first, second) = (open_tab("/"), open_tab("/"))
  begin_new_job(first, "From the first")
  begin_new_job(second, "From the second")
  first.click("Save")
  second.click("Save")
  expect first.is_visible("11 of 14 jobs fit tomorrow")

  begin_edit(first, "From the first")
  open_job(second, "From the first")
  second.click("Remove job")
  first.type("Job", "Edited")
  first.click("Save")
  expect second.is_visible("Edited") and second.is_visible("From the second")
}

test "Escape asks before it throws away a job that's being typed in" {
  tab = open_tab("/")
  begin_new_job(tab, "Free the yaw drive")
  for _ in 0..4 { tab.press("escape") }
  expect tab.value("Job") == "Free the yaw drive"
  tab.press("escape")
  tab.click("Discard")
  expect not tab.is_visible(role(:dialog)) and tab.is_disabled("Undo")
}

test "Escape asks about miles that couldn't be saved, and Discard leaves nothing to undo" {
  tab = open_tab("/")
  if each(true, false) { begin_edit(tab, pitch_motor) } else { tab.click("Add a job") }
  tab.type("Nautical miles out", each("45.5", ""))
  tab.press("escape")
  expect tab.is_visible("Discard your changes?")
  tab.click("Discard")
  expect tab.count(css("dialog")) == 0 and tab.is_disabled("Undo")
}

test "a number that won't do stays in its field while stages are added and removed" {
  tab = open_tab("/")
  begin_edit(tab, pitch_motor)
  tab.type("Nautical miles out", "45.5")
  for button in ["Add a stage", "Remove stage 4", "Save"] {
    tab.click(button)
    expect tab.value("Nautical miles out") == "45.5"
  }
}

test "two turbines whose names only differ at the end stay two, and are named whole" {
  tab = open_tab("/")
  jobs = [(pitch_motor, "WTG-A-001"), (converter, "WTG-A-002")]
  for (title, turbine) in jobs {
    begin_edit(tab, title)
    paste_over(tab, "Turbine", turbine)
    tab.click("Save")
  }

  if each(false, true) { tab.reload() }
  expect tab.texts(css(".day-job")) == [converter, pitch_motor]
  expect tab.texts(css(".day-saved")) == ["976 MWh"]
  expect tab.texts(css(".day-times"))[0].starts_with("06:00–17:00")
  for (title, turbine) in jobs {
    expect tab.has_text(css(".summary", showing: title), "{turbine} · ")
    expect tab.has_text(css(".advice"), "“{title}” at {turbine}")
    expect day_briefing_on(tab).has("{turbine}: {title}")
    open_job(tab, title)
    expect briefing_on(tab)[0].starts_with("{turbine}: {title} (")
  }
}

test "a turbine's name of 24 characters is saved whole, and one of 25 is refused" {
  tab = open_tab("/")
  begin_edit(tab, pitch_motor)
  paste_over(tab, "Turbine", "NORTHBANK-EAST-WTG-A-001")
  tab.click("Save")
  expect tab.has_text(css(".open .summary"), "NORTHBANK-EAST-WTG-A-001 · ")
  saved = saved_text(tab)

  tab.click("Edit job")
  paste_over(tab, "Turbine", "NORTHBANK-EAST-WTG-A-0012")
  tab.click("Save")
  expect tab.value("Turbine") == "NORTHBANK-EAST-WTG-A-0012"
  expect tab.texts(css(".field-error")) == ["Use 24 characters or fewer. This has 25."]
  expect saved_text(tab) == saved
}
