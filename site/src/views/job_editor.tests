import test_tabs { css, open_tab, role }
import ../page_helpers { begin_edit, begin_new_job, open_job, stage_times, wind_vane }

with test_tabs

test "a new job is planned and ranked with the rest" {
  tab = open_tab("/")
  begin_new_job(tab, " Free the yaw drive ")
  tab.type("Percent of output lost", "80")
  tab.click("Add a stage")
  tab.type("Stage 2: name", "Lower the drive")
  tab.type("Stage 2: activity", "Lifting")
  tab.type("Stage 2: length", "30 min")
  tab.click("Save")
  expect tab.is_visible("“Free the yaw drive” fits, at number 2.")

  // It regains 80% of 576 MWh, and gives up 0.8 MW for three and a half hours.
  expect tab.texts(css("#fits .saved"))[1] == "458 MWh"
}

test "a new job's distance, people and skills are kept, and can rule it out" {
  tab = open_tab("/")
  begin_new_job(tab, "Change the switchgear")
  tab.type("Nautical miles out", "31")
  tab.type("Technicians needed", "3")
  tab.click(css("dialog label", text: "High voltage"))
  tab.click("Save")
  expect tab.is_visible("“Change the switchgear” is added, but doesn't fit.")
  open_job(tab, "Change the switchgear")
  expect tab.has_text(
    css(".facts"),
    "It takes 3 technicians (High voltage), 31 nautical miles out.",
  )
}

test "a form that's half filled isn't saved, and is blank the next time" {
  tab = open_tab("/")
  begin_new_job(tab, "   ")
  tab.click("Save")
  tab.type("Job", "Paint it")
  tab.type("Technicians needed", "1")
  tab.click("Save")
  tab.type("Technicians needed", "2")
  tab.click("Add a stage")
  tab.click("Save")
  expect tab.is_visible(role(:dialog))
  tab.click("Cancel")
  expect tab.is_disabled("Undo")
  tab.click("Add a job")
  expect tab.value("Job") == "" and tab.is_disabled("Remove stage 1")
}

test "letting the blade repair pause would fit it round the gust" {
  tab = open_tab("/")
  begin_edit(tab, "Mend the lightning strike")
  tab.click("Stage 2: can pause")
  tab.click("Remove stage 3")
  tab.click("Save")
  expect stage_times(tab)[3] == "08:30–12:00, 14:00–14:30"
  expect tab.is_visible("10 of 12 jobs fit tomorrow")
}

test "stages can be put in another order" {
  tab = open_tab("/")
  begin_edit(tab, wind_vane)
  tab.focus(css("dialog li:first-child button:not(.ghost)"))
  for key in ["space", "down", "space"] { tab.press(key) }
  tab.click("Save")
  expect tab.texts(css(".stages .activity"))[2..4]
    == ["Calibrate the yaw", "Fit the vane on the roof"]
}

test "every job can be removed, and Undo brings the last one back" {
  tab = open_tab("/")
  for title in tab.texts(css(".title")) {
    open_job(tab, title)
    tab.click("Remove job")
  }

  expect tab.is_visible("The backlog is empty. Add a job to see whether it fits.")
  tab.click("Undo")
  expect tab.texts(css(".title")) == ["Mend the lightning strike"]
}
