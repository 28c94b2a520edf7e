// What has to hold of every field that she types in, in every form. The fields are found by Tab, so
// one that's added later is tried too.
import test_tabs { BrowserTab, css, open_tab }

with test_tabs

const text_fields = "dialog input:not([type=checkbox])"
const field = css("{text_fields}:focus")

fn open_any_form() -> BrowserTab {
  tab = open_tab("/")
  tab.click(css(".title", text: "Reset the tripped converter"))
  tab.click(each("Speed and limits", "Add a job", "Edit job"))
  tab
}

// Gives each field the focus in turn.
fn for_each_field(tab: BrowserTab, visit: fn()) {
  for _ in 0..tab.count(css(text_fields)) {
    while tab.count(field) == 0 { tab.press("tab") }
    visit()
    tab.press("tab")
  }
}

test "Escape asks about any text in any field, and Keep editing leaves it as she typed it" {
  set_time_limit(5m)
  tab = open_any_form()
  for_each_field(tab, () => {
    opened = tab.value(field)
    for typed in ["7", "2,47", "999", ""].filter(text => text != opened) {
      tab.type(field, typed)
      tab.press("escape")
      expect (typed, tab.is_visible("Discard your changes?")) == (typed, true)
      tab.click("Keep editing")
      expect tab.value(field) == typed
    }

    tab.type(field, opened)
  })

  // Everything has been put back, so there's nothing to ask about.
  tab.press("escape")
  expect tab.count(css("dialog")) == 0 and tab.is_disabled("Undo")
}
