// What one tab has saved is never lost to a change that another tab makes to something else.
import json
import test_tabs { BrowserTab, css, open_tab, role }
import ./desk { Desk }
import ./helpers { day_of, desk_for, job_with }
import ./job { Boat, Job, Skill }
import ./page_helpers { open_desk }
import ./plan { Shift }

with test_tabs

const wind_chart = role(:img, "Wind by the hour")
const hours_grid = css("[role=grid]")

test "renaming a boat keeps a limit that another tab has lowered meanwhile" {
  (tab, other) = (open_tab("/"), open_tab("/"))
  tab.click("Speed and limits")
  tab.type("Boat's name", "Petrel")
  other.click("Speed and limits")
  other.type("Lifting: wind limit", "7")
  other.click("Save")
  tab.click("Save")
  expect other.is_checked("Petrel")
  expect other.texts(css("#forecast .limit"))[2] == "≤ 7.0 m/s · 1.6 m"
}

test "a line that ends keeps the rest of a forecast that another tab has saved meanwhile" {
  (tab, other) = (open_tab("/"), open_tab("/"))
  box = tab.bounding_box(wind_chart)
  tab.point_at(wind_chart, box.width * 11.5 / 24.0, box.height / 2.0)
  tab.pointer_down()
  other.click("Midday squall")
  tab.pointer_up()
  expect other.texts(css("[data-measure=wind] .value"))[10..13] == ["9.8", "12.0", "17.6"]
}

test "Undo doesn't erase a change that was made while this tab was frozen" {
  (tab, other) = (open_tab("/"), open_tab("/", browser: "other"))
  tab.click("Settled")
  other.click("High voltage")
  tab.store(:local, "desk", other.stored(:local, "desk"), is_heard: false)
  tab.click("Undo")
  expect tab.is_checked("High voltage")
}

// Each thing that the lead can enter, and the form that it's entered in.
type Form = no_form | sheet | boat | job

table Entry   | form: Form {
  drawn_wind  | :no_form
  typed_wind  | :sheet
  typed_waves | :sheet
  boat_name   | :boat
  knots       | :boat
  wind_limit  | :boat
  waves_limit | :boat
  chosen_boat | :no_form
  crew_size   | :no_form
  crew_skill  | :no_form
  other_skill | :no_form
  shift_start | :no_form
  shift_end   | :no_form
  days        | :no_form
  title       | :job
  turbine     | :job
  miles       | :job
  output_lost | :job
  job_hands   | :job
  job_skill   | :job
  other_need  | :job
  stages      | :job
  removed_job | :no_form
}

fn first_desk() -> Desk {
  var desk = desk_for(day_of("......"), [job_with(1, :inside, 4), job_with(2, :inside, 4)])
  desk.fleet.push(Boat { ..desk.fleet[0], name: "Spare" })
  desk
}

fn with_skill(skills: [Skill], added: Skill) -> List<Skill> {
  Skill.all.filter(skill => skill == added or skills.has(skill))
}

// What each entry should do to a desk.
fn desk_with(entries: [Entry]) -> Desk {
  var desk = first_desk(), job = copy desk.backlog.jobs[0]
  for entry in entries {
    match entry {
      :drawn_wind => desk.forecast.hours[11].wind = 12
      :typed_wind => desk.forecast.hours[0].wind = 9
      :typed_waves => desk.forecast.hours[0].waves = 2
      :boat_name => desk.fleet[0].name = "Petrel"
      :knots => desk.fleet[0].knots = 30
      :wind_limit => desk.fleet[0].limits.lifting.wind = 7
      :waves_limit => desk.fleet[0].limits.lifting.waves = 1
      :chosen_boat => desk.chosen_boat = 1
      :crew_size => desk.crew.hands = 5
      :crew_skill => desk.crew.skills = with_skill(desk.crew.skills, :rigging)
      :other_skill => desk.crew.skills = with_skill(desk.crew.skills, :electrical)
      :shift_start => desk.shift.start = 5
      :shift_end => desk.shift.end = 14
      :days => desk.days_to_next = 9
      :title => job.title = "Renamed"
      :turbine => job.turbine = "F09"
      :miles => job.miles = 15
      :output_lost => job.percent_lost = 80
      :job_hands => job.hands = 3
      :job_skill => job.skills = with_skill(job.skills, :rigging)
      :other_need => job.skills = with_skill(job.skills, :electrical)
      :stages => job.work[0].length = 2
      :removed_job => desk.backlog.remove(2)
    }
  }

  desk.backlog.update(job)
  desk
}

// Makes the entry on the page, with `meanwhile` just before the step that saves it.
fn enter(tab: BrowserTab, entry: Entry, meanwhile: fn()) {
  match entry.form {
    :no_form => {}
    :sheet => tab.click("Type or paste")
    :boat => tab.click("Speed and limits")
    :job => {
      tab.click(css(".title", text: "Job 1"))
      tab.click("Edit job")
    }
  }

  if entry == :drawn_wind {
    box = tab.bounding_box(wind_chart)
    tab.point_at(wind_chart, box.width * 11.5 / 24.0, box.height / 2.0)
    tab.pointer_down()
  }

  if entry == :removed_job { tab.click(css(".title", text: "Job 2")) }
  if entry == :typed_waves { tab.press_in(hours_grid, "right") }
  meanwhile()
  match entry {
    :drawn_wind => tab.pointer_up()
    :typed_wind => tab.paste(hours_grid, "9")
    :typed_waves => tab.paste(hours_grid, "2")
    :boat_name => tab.type("Boat's name", "Petrel")
    :knots => tab.type("Speed in knots", "30")
    :wind_limit => tab.type("Lifting: wind limit", "7")
    :waves_limit => tab.type("Lifting: waves limit", "1")
    :chosen_boat => tab.click("Spare")
    :crew_size => tab.type("Technicians", "5")
    :crew_skill => tab.click("Rigging")
    :other_skill => tab.click("Electrical")
    :shift_start => tab.type("Sail from", "05:00")
    :shift_end => tab.type("Home by", "14:00")
    :days => {
      tab.type("Days to next trip", "9")
      tab.press("enter")
    }
    :title => tab.type("Job", "Renamed")
    :turbine => tab.type("Turbine", "F09")
    :miles => tab.type("Nautical miles out", "15")
    :output_lost => tab.type("Percent of output lost", "80")
    :job_hands => tab.type("Technicians needed", "3")
    :job_skill => tab.click(css("dialog label", text: "Rigging"))
    :other_need => tab.click(css("dialog label", text: "Electrical"))
    :stages => tab.type("Stage 1: length", "30 min")
    :removed_job => tab.click("Remove job")
  }

  if entry.form is :boat | :job { tab.click("Save") }
}

test "any entry keeps all the others that were saved meanwhile, heard of or not" {
  set_time_limit(5m)
  (entry, is_heard) = (each(Entry.all), each(true, false))
  theirs = json.encode(desk_with(Entry.all.filter(other => other != entry)))
  tab = open_desk(first_desk())
  enter(tab, entry, () => tab.store(:local, "desk", theirs, is_heard))
  expect tab.stored(:local, "desk") == json.encode(desk_with(Entry.all))
}

test "Undo and Redo keep whatever was saved meanwhile, heard of or not" {
  (keys, is_heard) = (each("ctrl+z", "ctrl+shift+z"), each(true, false))
  theirs = json.encode(desk_with(Entry.all))
  tab = open_desk(first_desk())
  for control in ["Rigging", "Electrical", "Undo"] { tab.click(control) }
  tab.store(:local, "desk", theirs, is_heard)
  tab.press(keys)
  expect tab.stored(:local, "desk") == theirs
  expect tab.is_checked("Spare") and tab.is_disabled("Undo") and tab.is_disabled("Redo")
}

test "a shift isn't moved past the other end that another tab has just given it" {
  (field, hour) = each(("Sail from", "10:00"), ("Home by", "08:00"))
  tab = open_desk(first_desk())
  theirs = Desk { ..first_desk(), shift: Shift { start: 8, end: 10 } }
  tab.store(:local, "desk", json.encode(theirs), is_heard: false)
  tab.type(field, hour)
  expect (tab.value("Sail from"), tab.value("Home by")) == ("8", "10")
}

fn add_job(tab: BrowserTab, title: Str) {
  tab.click("Add a job")
  tab.type("Job", title)
  tab.type("Turbine", "F01")
  tab.click("Save")
}

test "an edit to a job that another tab has undone doesn't land on the next job that's added" {
  (tab, other) = (open_desk(desk_for(day_of("......"), [])), open_tab("/"))
  add_job(other, "Old job")
  tab.click(css(".title"))
  tab.click("Edit job")
  tab.type("Job", "Old job, renamed")
  other.click("Undo")
  add_job(other, "New job")
  tab.click("Save")
  expect other.texts(css(".title")) == ["New job", "Old job, renamed"]
}

// An open form knows its job only by its id.
test "an id never comes to mean another job, whatever is done between adding two" {
  set_time_limit(5m)
  steps = ["Undo", "Redo", "Start over", "Remove job"]
  tab = open_desk(Desk.sample())
  var titles = Map<Int, Text>()
  for at, step in ["Add", each(steps), each(steps), "Add"] {
    match step {
      "Add" => add_job(tab, "Added at step {at}")
      "Remove job" => {
        if not tab.is_visible(step) { tab.click(css("#fits .job:first-child .title")) }
        tab.click(step)
      }
      else => if tab.is_enabled(step) { tab.click(step) }
    }

    for job in json.decode<Desk>(tab.stored(:local, "desk") else "").backlog.jobs {
      expect titles.get_or_insert(job.id, job.title) == job.title
    }
  }
}
