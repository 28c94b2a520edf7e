// What she types is never lost without a word. First comes all that Escape does in a form, then
// text that a form won't take, then the names' limits, and last the fields that are in no form. The
// forecast's sheet has rules of its own, in views/forecast_sheet.tests.
import json
import test_tabs { BrowserTab, css, open_tab, role }
import ./entry_helpers { Entry, desk_with, enter, first_desk }
import ./page_helpers {
  begin_edit, begin_new_job, briefing_on, converter, day_briefing_on, open_desk, open_job,
  paste_over, pitch_motor, saved_desk, saved_text,
}

with test_tabs

const text_fields = "dialog input:not([type=checkbox])"
const field = css("{text_fields}:focus")

fn open_any_form() -> BrowserTab {
  tab = open_tab("/")
  open_job(tab, converter)
  tab.click(each("Speed and limits", "Add a job", "Edit job"))
  tab
}

// Gives each field the focus in turn. They're found by Tab, so one that's added later is tried too.
fn for_each_field(tab: BrowserTab, visit: fn()) {
  for _ in 0..tab.count(css(text_fields)) {
    while tab.count(field) == 0 { tab.press("tab") }
    visit()
    tab.press("tab")
  }
}

test "Escape closes a form that hasn't been changed, without asking" {
  tab = open_tab("/")
  open_job(tab, "Remake the cable joint")
  tab.click(each("Speed and limits", "Add a job", "Edit job"))
  expect tab.is_visible(role(:dialog))
  tab.press("escape")
  expect tab.count(css("dialog")) == 0
}

test "whatever has been changed in a form outlasts Escape, and can still be saved" {
  set_time_limit(5m)
  entry = each(Entry.all.filter(entry => entry.needs_save()))
  tab = open_desk(first_desk())
  enter(tab, entry, () => {})
  tab.press("escape")
  expect tab.is_visible("Keep editing")
  tab.click("Keep editing")
  tab.click("Save")
  expect saved_text(tab) == json.encode(desk_with([entry]))
}

test "Escape asks about any text in any field, and Keep editing leaves it as she typed it" {
  set_time_limit(5m)
  tab = open_any_form()
  for_each_field(tab, () => {
    opened = tab.value(field)
    for typed in ["7", "2,47", "999", ""].filter(text => text != opened) {
      tab.type(field, typed)
      tab.press("escape")
      expect (typed, tab.is_visible("Discard your changes?")) == (typed, true)
      tab.click("Keep editing")
      expect tab.value(field) == typed
    }

    tab.type(field, opened)
  })

  // Everything has been put back, so there's nothing to ask about.
  tab.press("escape")
  expect tab.count(css("dialog")) == 0 and tab.is_disabled("Undo")
}

test "Escape asks about limits that Save has refused, and Keep editing leaves them as typed" {
  limits = [
    ("Sailing", "2,0"), ("Climbing aboard", "1,3"), ("Lifting", "1,4"), ("Work inside", "2,0"),
    ("Work outside", "1,6"), ("Leaving", "1,2"),
  ]
  tab = open_tab("/")
  tab.click("Speed and limits")
  for (activity, typed) in limits { tab.type("{activity}: waves limit", typed) }
  tab.click("Save")
  tab.press("escape")
  expect tab.is_visible("Discard your changes?")
  tab.click("Keep editing")
  for (activity, typed) in limits { expect tab.value("{activity}: waves limit") == typed }
  for (activity, typed) in limits { tab.type("{activity}: waves limit", typed.replace(",", ".")) }
  tab.click("Save")
  expect tab.is_visible("7 of 12 jobs fit tomorrow")
}

test "Escape asks before it throws away a job that's being typed in" {
  tab = open_tab("/")
  begin_new_job(tab, "Free the yaw drive")
  for _ in 0..4 { tab.press("escape") }
  expect tab.value("Job") == "Free the yaw drive"
  tab.press("escape")
  tab.click("Discard")
  expect not tab.is_visible(role(:dialog)) and tab.is_disabled("Undo")
}

test "Escape asks about miles that couldn't be saved, and Discard leaves nothing to undo" {
  tab = open_tab("/")
  if each(true, false) { begin_edit(tab, pitch_motor) } else { tab.click("Add a job") }
  tab.type("Nautical miles out", each("45.5", ""))
  tab.press("escape")
  expect tab.is_visible("Discard your changes?")
  tab.click("Discard")
  expect tab.count(css("dialog")) == 0 and tab.is_disabled("Undo")
}

test "a number that won't do stays in its field while stages are added and removed" {
  tab = open_tab("/")
  begin_edit(tab, pitch_motor)
  tab.type("Nautical miles out", "45.5")
  for button in ["Add a stage", "Remove stage 4", "Save"] {
    tab.click(button)
    expect tab.value("Nautical miles out") == "45.5"
  }
}

test "no field cuts a paste short, and each refuses one that's far too long" {
  set_time_limit(2m)
  (tab, long) = (open_any_form(), "9".repeat(200))
  for_each_field(tab, () => {
    paste_over(tab, field, long)
    expect tab.value(field) == long
  })

  tab.click("Save")
  expect tab.count(css("dialog .field-error")) == tab.count(css(text_fields))
}

table Named | form: Str          | label: Str      | longest: Int {
  turbine   | "Edit job"         | "Turbine"       | 24
  job       | "Edit job"         | "Job"           | 60
  stage     | "Edit job"         | "Stage 1: name" | 40
  boat      | "Speed and limits" | "Boat's name"   | 24
}

fn saved_name(tab: BrowserTab, named: Named) -> Text {
  desk = saved_desk(tab)
  match named {
    :turbine => desk.backlog.jobs[0].turbine
    :job => desk.backlog.jobs[0].title
    :stage => desk.backlog.jobs[0].work[0].name
    :boat => desk.fleet[0].name
  }
}

// The second letter is an "a" and then its ring, which is one character to her.
test "a name is saved whole up to its limit, and past that it's refused with the limit" {
  set_time_limit(2m)
  (named, letter) = (each(Named.all), each("W", "a\u{30a}"))
  (longest, tab) = (letter.repeat(named.longest), open_desk(first_desk()))
  open_job(tab, "Job 1")
  tab.click(named.form)
  before = saved_name(tab, named)
  paste_over(tab, named.label, longest + letter)
  tab.click("Save")
  expect tab.value(named.label) == longest + letter and saved_name(tab, named) == before
  expect tab.texts(css(".field-error"))
    == ["Use {named.longest} characters or fewer. This has {named.longest + 1}."]

  paste_over(tab, named.label, " {longest} ")
  tab.click("Save")
  expect tab.count(css("dialog")) == 0 and saved_name(tab, named) == longest
}

test "a turbine's name of 24 characters is saved whole, and one of 25 is refused" {
  tab = open_tab("/")
  begin_edit(tab, pitch_motor)
  paste_over(tab, "Turbine", "NORTHBANK-EAST-WTG-A-001")
  tab.click("Save")
  expect tab.has_text(css(".open .summary"), "NORTHBANK-EAST-WTG-A-001 · ")
  saved = saved_text(tab)

  tab.click("Edit job")
  paste_over(tab, "Turbine", "NORTHBANK-EAST-WTG-A-0012")
  tab.click("Save")
  expect tab.value("Turbine") == "NORTHBANK-EAST-WTG-A-0012"
  expect tab.texts(css(".field-error")) == ["Use 24 characters or fewer. This has 25."]
  expect saved_text(tab) == saved
}

test "two turbines whose names only differ at the end stay two, and are named whole" {
  tab = open_tab("/")
  jobs = [(pitch_motor, "WTG-A-001"), (converter, "WTG-A-002")]
  for (title, turbine) in jobs {
    begin_edit(tab, title)
    paste_over(tab, "Turbine", turbine)
    tab.click("Save")
  }

  if each(false, true) { tab.reload() }
  expect tab.texts(css(".day-job")) == [converter, pitch_motor]
  expect tab.texts(css(".day-saved")) == ["976 MWh"]
  expect tab.texts(css(".day-times"))[0].starts_with("06:00–17:00")
  for (title, turbine) in jobs {
    expect tab.has_text(css(".summary", showing: title), "{turbine} · ")
    expect tab.has_text(css(".advice"), "“{title}” at {turbine}")
    expect day_briefing_on(tab).has("{turbine}: {title}")
    open_job(tab, title)
    expect briefing_on(tab)[0].starts_with("{turbine}: {title} (")
  }
}

test "a field that's in no form either takes what she has typed, or says that it hasn't" {
  set_time_limit(2m)
  (label, keys, taken) = each(
    ("Miles across", ["0"], some("30")),
    ("Miles across", ["1"], none),
    ("Miles across", [",", "5"], none),
    ("Days to next trip", ["0"], some("60")),
    ("Days to next trip", ["0", "0"], none),
    ("Date", ["0", "4", "3", "0"], some("2027-04-30")),
    ("Date", ["0", "2", "2", "9"], none),
    ("Date", ["0", "4", "backspace"], none),
  )
  tab = open_tab("/")
  tab.press_in(label, "end")
  for key in keys { tab.press(key) }
  tab.click(css("h1"))
  expect tab.is_visible(css("#notices button, .toast")) == (taken is none)
  if taken is some(value) { expect tab.value(label) == value }
}
