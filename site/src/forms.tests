// What has to hold of every field that she types in. A form's fields are found by Tab, so one
// that's added later is tried too.
import test_tabs { BrowserTab, css, open_tab }
import ./entry_helpers { first_desk }
import ./page_helpers { converter, open_desk, open_job, paste_over, saved_desk }

with test_tabs

const text_fields = "dialog input:not([type=checkbox])"
const field = css("{text_fields}:focus")

fn open_any_form() -> BrowserTab {
  tab = open_tab("/")
  open_job(tab, converter)
  tab.click(each("Speed and limits", "Add a job", "Edit job"))
  tab
}

// Gives each field the focus in turn.
fn for_each_field(tab: BrowserTab, visit: fn()) {
  for _ in 0..tab.count(css(text_fields)) {
    while tab.count(field) == 0 { tab.press("tab") }
    visit()
    tab.press("tab")
  }
}

test "Escape asks about any text in any field, and Keep editing leaves it as she typed it" {
  set_time_limit(5m)
  tab = open_any_form()
  for_each_field(tab, () => {
    opened = tab.value(field)
    for typed in ["7", "2,47", "999", ""].filter(text => text != opened) {
      tab.type(field, typed)
      tab.press("escape")
      expect (typed, tab.is_visible("Discard your changes?")) == (typed, true)
      tab.click("Keep editing")
      expect tab.value(field) == typed
    }

    tab.type(field, opened)
  })

  // Everything has been put back, so there's nothing to ask about.
  tab.press("escape")
  expect tab.count(css("dialog")) == 0 and tab.is_disabled("Undo")
}

test "no field cuts a paste short, and each refuses one that's far too long" {
  set_time_limit(2m)
  (tab, long) = (open_any_form(), "9".repeat(200))
  for_each_field(tab, () => {
    paste_over(tab, field, long)
    expect tab.value(field) == long
  })

  tab.click("Save")
  expect tab.count(css("dialog .field-error")) == tab.count(css(text_fields))
}

table Named | form: Str          | label: Str      | longest: Int {
  turbine   | "Edit job"         | "Turbine"       | 24
  job       | "Edit job"         | "Job"           | 60
  stage     | "Edit job"         | "Stage 1: name" | 40
  boat      | "Speed and limits" | "Boat's name"   | 24
}

fn saved_name(tab: BrowserTab, named: Named) -> Text {
  desk = saved_desk(tab)
  match named {
    :turbine => desk.backlog.jobs[0].turbine
    :job => desk.backlog.jobs[0].title
    :stage => desk.backlog.jobs[0].work[0].name
    :boat => desk.fleet[0].name
  }
}

// The second letter is an "a" and then its ring, which is one character to her.
test "a name is saved whole up to its limit, and past that it's refused with the limit" {
  set_time_limit(2m)
  (named, letter) = (each(Named.all), each("W", "a\u{30a}"))
  (longest, tab) = (letter.repeat(named.longest), open_desk(first_desk()))
  open_job(tab, "Job 1")
  tab.click(named.form)
  before = saved_name(tab, named)
  paste_over(tab, named.label, longest + letter)
  tab.click("Save")
  expect tab.value(named.label) == longest + letter and saved_name(tab, named) == before
  expect tab.texts(css(".field-error"))
    == ["Use {named.longest} characters or fewer. This has {named.longest + 1}."]

  paste_over(tab, named.label, " {longest} ")
  tab.click("Save")
  expect tab.count(css("dialog")) == 0 and saved_name(tab, named) == longest
}

test "a field that's in no form either takes what she has typed, or says that it hasn't" {
  set_time_limit(2m)
  (label, keys, taken) = each(
    ("Miles across", ["0"], some("30")),
    ("Miles across", ["1"], none),
    ("Miles across", [",", "5"], none),
    ("Days to next trip", ["0"], some("60")),
    ("Days to next trip", ["0", "0"], none),
    ("Date", ["0", "4", "3", "0"], some("2027-04-30")),
    ("Date", ["0", "2", "2", "9"], none),
    ("Date", ["0", "4", "backspace"], none),
  )
  tab = open_tab("/")
  tab.press_in(label, "end")
  for key in keys { tab.press(key) }
  tab.click(css("h1"))
  expect tab.is_visible(css("#notices button, .toast")) == (taken is none)
  if taken is some(value) { expect tab.value(label) == value }
}
