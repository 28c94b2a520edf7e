import test_tabs { css, wait }
import ../desk { Desk }
import ../helpers { conditions_of, desk_for, job_with }
import ../page_helpers { advice_on, day_shows, is_day_of, leave_out, open_desk, slider }

with test_tabs

// Any four of these save the same, so every four have to be tried for the least time at sea.
fn desk_of_ties() -> Desk {
  var desk =
    desk_for(conditions_of(".........."), List.filled_by(20, i => job_with(i + 1, :inside, 4)))
  desk.crew.hands = 12
  desk.crew.holders.mechanical = 12
  desk
}

test "a day that takes long to find comes later, and no older one is shown meanwhile" {
  set_time_limit(5m)
  tab = open_desk(desk_of_ties())
  expect day_shows(tab, ".no-day") == "Working out the day…" and is_day_of(tab, [])
  expect advice_on(tab) == "Working out the day…"
  wait(1s)
  expect is_day_of(tab, ["Job 1", "Job 2", "Job 3", "Job 4"])
  expect day_shows(tab, ".day-saved") == "1,920 MWh" and tab.has_text(css(".advice"), "1,920 MWh")

  tab.type(slider, "1")
  expect is_day_of(tab, []) and not tab.is_visible("Copy the day's briefing")
  tab.type(slider, "0")
  leave_out(tab, "Job 1")
  expect is_day_of(tab, [])
  wait(1s)
  expect is_day_of(tab, ["Job 2", "Job 3", "Job 4", "Job 5"])
}
