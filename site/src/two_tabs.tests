// What one tab has saved is never lost to a change that another tab makes to something else.
import json
import test_tabs { css, open_tab }
import ./desk { Desk }
import ./entry_helpers { Entry, desk_with, enter, first_desk }
import ./helpers { conditions_of, desk_for, test_today }
import ./page_helpers {
  begin_edit, begin_new_job, charted, open_desk, open_job, point_at_wind, save_new_job, saved_desk,
  saved_text,
}
import ./plan { Shift }

with test_tabs

test "two tabs share the desk, and neither can undo the other's change" {
  (first, second) = (open_tab("/"), open_tab("/"))
  first.click("Midday squall")
  second.click("Settled")
  expect first.is_visible("11 of 12 jobs fit tomorrow") and first.is_disabled("Undo")
}

test "renaming a boat keeps a limit that another tab has lowered meanwhile" {
  (tab, other) = (open_tab("/"), open_tab("/"))
  tab.click("Speed and limits")
  tab.type("Boat's name", "Petrel")
  other.click("Speed and limits")
  other.type("Lifting: wind limit", "7")
  other.click("Save")
  tab.click("Save")
  expect other.is_checked("Petrel")
  expect other.texts(css("#forecast .limit"))[2] == "≤ 7.0 m/s · 1.6 m"
}

test "a line that ends keeps the rest of a forecast that another tab has saved meanwhile" {
  (tab, other) = (open_tab("/"), open_tab("/"))
  point_at_wind(tab, 11.0, 12.0)
  tab.pointer_down()
  other.click("Midday squall")
  tab.pointer_up()
  expect charted(other, "wind")[10..13] == ["9.8", "12.0", "17.6"]
}

test "Undo keeps a change from another tab that this one hadn't yet heard of" {
  (tab, other) = (open_tab("/"), open_tab("/", browser: "other"))
  other.click("High voltage")
  tab.store(:local, "desk", saved_text(other), is_heard: false)
  tab.click("Settled")
  tab.click("Undo")
  expect tab.is_checked("High voltage")
}

test "Undo doesn't erase a change that was made while this tab was frozen" {
  (tab, other) = (open_tab("/"), open_tab("/", browser: "other"))
  tab.click("Settled")
  other.click("High voltage")
  tab.store(:local, "desk", saved_text(other), is_heard: false)
  tab.click("Undo")
  expect tab.is_checked("High voltage")
}

test "any entry keeps all the others that were saved meanwhile, heard of or not" {
  set_time_limit(5m)
  (entry, is_heard) = (each(Entry.all), each(true, false))
  theirs = json.encode(desk_with(Entry.all.filter(other => other != entry)))
  tab = open_desk(first_desk())
  enter(tab, entry, () => tab.store(:local, "desk", theirs, is_heard))
  if entry.needs_save() { tab.click("Save") }
  expect saved_text(tab) == json.encode(desk_with(Entry.all))
}

test "Undo and Redo keep whatever was saved meanwhile, heard of or not" {
  (keys, is_heard) = (each("ctrl+z", "ctrl+shift+z"), each(true, false))
  theirs = json.encode(desk_with(Entry.all))
  tab = open_desk(first_desk())
  for control in ["Rigging", "Electrical", "Undo"] { tab.click(control) }
  tab.store(:local, "desk", theirs, is_heard)
  tab.press(keys)
  expect saved_text(tab) == theirs
  expect tab.is_checked("Spare") and tab.is_disabled("Undo") and tab.is_disabled("Redo")
}

test "a shift isn't moved past the other end that another tab has just given it" {
  (field, hour) = each(("Sail from", "10:00"), ("Home by", "08:00"))
  tab = open_desk(first_desk())
  theirs = Desk { ..first_desk(), shift: Shift { start: 8, end: 10 } }
  tab.store(:local, "desk", json.encode(theirs), is_heard: false)
  tab.type(field, hour)
  expect (tab.value("Sail from"), tab.value("Home by")) == ("8", "10")
}

test "two tabs that add, edit and remove at once lose nothing" {
  (first, second) = (open_tab("/"), open_tab("/"))
  begin_new_job(first, "From the first")
  begin_new_job(second, "From the second")
  first.click("Save")
  second.click("Save")
  expect first.is_visible("11 of 14 jobs fit tomorrow")

  begin_edit(first, "From the first")
  open_job(second, "From the first")
  second.click("Remove job")
  first.type("Job", "Edited")
  first.click("Save")
  expect second.is_visible("Edited") and second.is_visible("From the second")
}

test "an edit to a job that another tab has undone doesn't land on the next job that's added" {
  (tab, other) = (open_desk(desk_for(conditions_of("......"), [])), open_tab("/"))
  save_new_job(other, "Old job")
  begin_edit(tab, "Old job")
  tab.type("Job", "Old job, renamed")
  other.click("Undo")
  save_new_job(other, "New job")
  tab.click("Save")
  expect other.texts(css(".title")) == ["New job", "Old job, renamed"]
}

// An open form knows its job only by its id.
test "an id never comes to mean another job, whatever is done between adding two" {
  set_time_limit(5m)
  steps = ["Undo", "Redo", "Start over", "Remove job"]
  tab = open_desk(Desk.sample(test_today))
  var titles = Map<Int, Text>()
  for at, step in ["Add", each(steps), each(steps), "Add"] {
    match step {
      "Add" => save_new_job(tab, "Added at step {at}")
      "Remove job" => {
        if not tab.is_visible(step) { tab.click(css("#fits .job:first-child .title")) }
        tab.click(step)
      }
      else => if tab.is_enabled(step) { tab.click(step) }
    }

    for job in saved_desk(tab).backlog.jobs {
      expect titles.get_or_insert(job.id, job.title) == job.title
    }
  }
}
