import test_tabs { css, open_tab, role }
import ../helpers { conditions_of, desk_for }
import ../page_helpers { open_desk, save_new_job, saved_text, slider }

with test_tabs

const as_sampled = "9 of 12 jobs fit tomorrow"
const when_settled = "11 of 12 jobs fit tomorrow"

test "the desk outlasts a reload, and the slider goes back to the forecast" {
  tab = open_tab("/")
  tab.click("Settled")
  tab.type(slider, "50")
  tab.reload()
  expect tab.is_visible(when_settled) and tab.is_visible("As forecast")
}

test "a change can be undone and redone, and one that changes nothing isn't a step" {
  tab = open_tab("/")
  expect tab.is_disabled("Undo")
  tab.click("Settled")
  tab.click("Settled")
  tab.click("Undo")
  expect tab.is_visible(as_sampled) and tab.is_disabled("Undo")
  tab.press("ctrl+shift+z")
  expect tab.is_visible(when_settled) and tab.is_disabled("Redo")
}

test "starting over can be undone" {
  tab = open_tab("/")
  tab.click("Settled")
  tab.click("Start over")
  expect tab.is_visible(as_sampled)
  tab.press("ctrl+z")
  expect tab.is_visible(when_settled)
}

test "there's nothing to start over from, once a job that was added is undone" {
  tab = open_tab("/")
  save_new_job(tab, "Paint it")
  expect tab.is_enabled("Start over")
  tab.click("Undo")
  expect tab.is_disabled("Start over")
}

test "starting over puts the slider back too" {
  tab = open_tab("/")
  tab.click("Settled")
  tab.type(slider, "30")
  tab.click("Start over")
  expect tab.is_visible(as_sampled) and tab.is_visible("As forecast")
}

test "Undo goes back 200 changes, and no further" {
  set_time_limit(120s)
  tab = open_desk(desk_for(conditions_of("."), []))
  for _ in 0..201 { tab.click("Rigging") }
  for _ in 0..199 { tab.click("Undo") }
  expect not tab.is_disabled("Undo")
  tab.click("Undo")
  expect tab.is_disabled("Undo") and tab.is_checked("Rigging")
}

test "changes and Undo go on working while nothing can be saved, and the page says so" {
  tab = open_tab("/")
  tab.click("Midday squall")
  tab.set_storage_full(true)
  tab.click("Settled")
  tab.click("High voltage")
  tab.click("Undo")
  expect tab.is_visible(when_settled) and tab.has_text(role(:alert), "couldn't be saved")
  tab.click("Redo")
  expect tab.is_visible("12 of 12 jobs fit tomorrow")
}

test "a damaged save is owned up to" {
  tab = open_tab("/")
  expect tab.count(css(".alert")) == 0
  tab.store(:local, "desk", `{"forecast":{"hours":[]}}`)
  tab.reload()
  expect tab.has_text(css(".alert"), "couldn't be read") and tab.is_visible(as_sampled)
}

// The proofs rely on these, and a save is the one way in for a desk that the code didn't make.
test "a save is refused if it repeats an id, would reuse one, or has no such boat or shift" {
  (good, bad) = each(
    (`"id":2,`, `"id":1,`),
    (`"next_id":13`, `"next_id":12`),
    (`"chosen_boat":0`, `"chosen_boat":3`),
    (`"end":20`, `"end":25`),
  )
  tab = open_tab("/")
  tab.click("Settled")
  tab.store(:local, "desk", saved_text(tab).replace(good, bad))
  tab.reload()
  expect tab.has_text(css(".alert"), "couldn't be read") and tab.is_visible(as_sampled)
}
