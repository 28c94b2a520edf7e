import test_tabs { BrowserTab, css, open_tab }
import ../desk { Desk }
import ../helpers { conditions_of, conditions_with_winds, desk_for, job_with, roped_lift }
import ../page_helpers {
  begin_edit, briefing_on, converter, day_briefing_on, day_shows, leak, listed, open_desk, open_job,
  pitch_motor, slider, slip_ring, stage_times, verdict, wind_vane,
}
import ../samples { Outlook, sample_fleet }

with test_tabs

const own_trip = "These times are for this job as a trip of its own. In a day with other jobs, go by the day's briefing."

test "a job opens to show each stage's times, and closes again" {
  tab = open_tab("/")
  open_job(tab, pitch_motor)

  // The old motor can't be lowered until the noon gust has passed, so the boat sails late.
  expect stage_times(tab) == [
    "07:30–08:30", "08:30–09:00", "09:00–10:00", "10:00–13:00", "13:00–13:45", "13:45–14:15",
    "14:15–15:15",
  ]
  expect verdict(tab)
    == "Sail at 07:30, home at 15:15, with no waiting. The closest call is leaving at 14:00, in waves of 1.3 m against a limit of 1.4 m."

  // Leaving can end at 16:00, which is 1 h 45 min later.
  expect tab.is_visible("09:15 at the latest")
  open_job(tab, pitch_motor)
  expect tab.count(css(".detail")) == 0
}

test "a stage is drawn at its time, with the hours that are over its limits" {
  tab = open_tab("/")
  open_job(tab, pitch_motor)
  lane = tab.bounding_box(css(".stages li:nth-child(5) .lane"))
  for (block, start, end) in [(".stage", 13.0, 13.75), (`[data-tip$="12:00–13:00"]`, 12.0, 13.0)] {
    box = tab.bounding_box(css(".stages li:nth-child(5) {block}"))
    expect (box.x - lane.x - lane.width * start / 24.0).abs() < 0.1
    expect (box.width - lane.width * (end - start) / 24.0).abs() < 0.1
  }
}

test "sailing early means waiting, and sailing late means being stuck on the turbine" {
  tab = open_tab("/")
  open_job(tab, pitch_motor)
  tab.type("Sailing time", "0")
  expect verdict(tab).starts_with("Sail at 06:00, home at 15:15, with 1 h 30 min of waiting.")
  expect tab.is_visible("Copy briefing")
  tab.type("Sailing time", "38")
  expect verdict(tab).starts_with("Sailing at 09:30 doesn't work. “Leave the turbine” needs 30 min")
  expect stage_times(tab)[5] == "No room" and not tab.is_visible("Copy briefing")
  tab.click("Back to 07:30")
  expect stage_times(tab)[0] == "07:30–08:30"
}

test "a sailing time that's too rough to leave harbor says so" {
  tab = open_tab("/")
  tab.click("Easing swell")
  open_job(tab, slip_ring)
  tab.type("Sailing time", "24")
  expect verdict(tab)
    == "Sailing at 06:00 doesn't work. “Sail out” needs 45 min unbroken, with wind up to 18.0 m/s and waves up to 2.2 m. It's rougher than that at 06:00."
}

test "the briefing that's copied is the plan that's shown" {
  tab = open_tab("/")
  open_job(tab, pitch_motor)
  tab.type("Sailing time", "32")
  expect briefing_on(tab)[..3] == [
    "B07: Swap the pitch motor (Catamaran), Tuesday 2 March",
    own_trip,
    "Sail at 08:00, home at 15:45, with no waiting.",
  ]
}

// What an opened job says of its last chance, which its briefing has to say too.
fn last_chance_on(tab: BrowserTab) -> Text {
  shown = tab.texts(css(".last-chance")).join("")
  expect briefing_on(tab).has(shown)
  shown
}

test "the last chance to leave comes before the sea rises, and sooner if it's worse" {
  tab = open_tab("/")
  open_job(tab, pitch_motor)
  expect last_chance_on(tab)
    == "The last chance to leave is 15:30, which is 1 h 45 min in hand after the planned 13:45."
  tab.type(slider, "5")
  expect verdict(tab).starts_with("Sail at 07:30")
  expect last_chance_on(tab)
    == "The last chance to leave is 14:30, which is 45 min in hand after the planned 13:45."
}

test "on a settled day, the last chance to leave is set by the end of the shift" {
  tab = open_tab("/")
  tab.click("Settled")
  open_job(tab, pitch_motor)
  tab.type("Sailing time", "24")
  expect last_chance_on(tab)
    == "The last chance to leave is 18:30, which is 6 h 15 min in hand after the planned 12:15."
  tab.type("Sailing time", "49")
  expect last_chance_on(tab)
    == "The last chance to leave is 18:30, as planned, so there's no time in hand."
  tab.type("Sailing time", "50")
  expect tab.count(css(".last-chance")) == 0
}

test "a job stays open when the slider takes it off the list" {
  tab = open_tab("/")
  open_job(tab, pitch_motor)
  tab.type(slider, "20")
  expect verdict(tab).starts_with("No sailing time works.")
}

test "a job that the crew can't do has no plan to slide or copy" {
  tab = open_tab("/")
  open_job(tab, "Remake the cable joint")
  expect verdict(tab) == "Nobody in the crew is qualified for high voltage."
  expect not tab.is_visible("Sailing time") and not tab.is_visible("Copy briefing")
}

test "the detail shows how the saving is worked out" {
  tab = open_tab("/")
  open_job(tab, converter)
  expect tab.texts(css(".facts")) == [
    "It takes 2 technicians (Electrical), 17 nautical miles out. The fault costs 70% of the turbine's output, or 403 MWh in 6 days. Stopping it for the work gives up 3.6 MWh.",
  ]
}

test "a job that costs more than it saves is listed last, with the sum that shows it" {
  tab = open_tab("/")
  begin_edit(tab, wind_vane)
  tab.type("Percent of output lost", "1")
  tab.click("Save")
  expect listed(tab).size == 9 and listed(tab).last() == wind_vane
  expect tab.texts(css("#fits .saved")).last() == "−4.1 MWh"
  expect tab.texts(css(".facts"))[0]
    .ends_with("or 5.8 MWh in 6 days. Stopping it for the work gives up 9.9 MWh.")
  expect day_shows(tab, ".day-saved") == "976 MWh"
}

test "a lift that's put off to a calmer hour has that hour in the stages and in the briefing" {
  tab = open_desk(desk_for(conditions_with_winds([10, 9, 9]), [roped_lift()]))
  open_job(tab, "Job 1")
  for departure in ["25", "24"] {
    tab.type("Sailing time", departure)
    expect stage_times(tab)[3] == "09:00–10:00"
    expect verdict(tab)
      .ends_with("lifting at 09:00, in wind of 9.0 m/s against a limit of 10.0 m/s.")
    expect briefing_on(tab)[7].starts_with("09:00–10:00  Lift")
  }
}

// The slider takes the 9.5 m/s at 08:00 over the limit for lifting. The boat that's chosen is the
// second, and the first is slower and could lift in that.
fn open_interrupted_lift() -> BrowserTab {
  var conditions = conditions_of("....."), job = job_with(1, :lifting, 4)
  conditions.forecast.hours[8].wind = 9.5
  job.work[0].can_pause = true
  desk = desk_for(conditions, [job])
  tab = open_desk(Desk { ..desk, fleet: [sample_fleet[1], desk.fleet[0]], chosen_boat: 1 })
  open_job(tab, "Job 1")
  tab.type(slider, "10")
  tab
}

test "an opened job and its briefing follow the slider and the chosen boat" {
  tab = open_interrupted_lift()
  expect stage_times(tab)
    == ["06:00–07:00", "07:00–07:30", "07:30–08:00, 09:00–09:30", "09:30–10:00", "10:00–11:00"]
  closest = "The closest call is leaving at 09:30, in waves of 1.1 m against a limit of 1.2 m."
  expect verdict(tab) == "Sail at 06:00, home at 11:00, with 1 h of waiting. {closest}"
  expect briefing_on(tab)[10..] == [
    "This supposes weather 10% worse than forecast.",
    "The limits for leaving hold for the whole stay, 07:30–10:00.",
    "The last chance to leave is 09:30, as planned, so there's no time in hand.",
    closest,
  ]
}

test "a paused stage is drawn on each side of the hour that the slider has turned red" {
  tab = open_interrupted_lift()
  expect tab.count(css(".over-limits")) == 1
  expect tab.attribute(css("[data-activity=lifting] .over-limits"), "data-tip")
    == "Over the limits, 08:00–09:00"
  for place in [".summary", ".stages"] {
    expect tab.count(css("{place} .stage[data-activity=lifting]")) == 2
    for times in ["07:30–08:00", "09:00–09:30"] {
      expect tab.count(css("{place} [data-tip='Work, {times}']")) == 1
    }
  }
}

test "a job that's in the day says that its own times are for a trip alone" {
  tab = open_tab("/")
  open_job(tab, pitch_motor)
  expect briefing_on(tab)[..3] == [
    "B07: Swap the pitch motor (Catamaran), Tuesday 2 March",
    own_trip,
    "Sail at 07:30, home at 15:15, with no waiting.",
  ]
  expect tab.is_visible(own_trip) and not day_briefing_on(tab).has(own_trip)

  // At a sailing time that doesn't work, there are no times to mistake for the day's.
  tab.type("Sailing time", "38")
  expect not tab.is_visible(own_trip)
}

test "a job that isn't in the day only says so in its briefing" {
  tab = open_tab("/")
  open_job(tab, leak)
  expect briefing_on(tab)[1] == own_trip and not tab.is_visible(own_trip)
}

test "a warning about the date comes before the heading and the line about a trip alone" {
  tab = open_tab("/")
  open_job(tab, each(pitch_motor, leak))
  tab.type("Date", "2027-02-28")
  warning = tab.texts(css(".advice.out-of-date"))[0]
  lines = briefing_on(tab)
  expect lines[..2] == [warning, ""] and lines[3] == own_trip
  expect day_briefing_on(tab)[0] == warning
}

test "an opened job says that its times are its own just when it shares the day with others" {
  set_time_limit(2m)
  tab = open_tab("/")
  tab.click(each(Outlook.all).label)
  in_day = tab.texts(css(".day-job"))
  for title in listed(tab) {
    open_job(tab, title)
    expect (title, tab.is_visible(own_trip)) == (title, in_day.has(title) and in_day.size > 1)
  }
}

test "a day of one job has that job's own times, so the page doesn't warn of them" {
  tab = open_desk(desk_for(conditions_of("......"), [job_with(1, :inside, 4)]))
  open_job(tab, "Job 1")
  expect tab.is_visible("In the day") and not tab.is_visible(own_trip)
  expect briefing_on(tab)[1] == own_trip
}
