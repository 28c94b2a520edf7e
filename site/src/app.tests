import test_tabs { BrowserTab, css, in_row, open_tab }
import ./attempt { attempt_from }
import ./board { Board, Survey }
import ./desk { Desk }
import ./helpers { test_today }
import ./job { Job }
import ./margin { grade_of }
import ./obstacle { obstacle_to }
import ./page_helpers {
  advice_on, converter, day_briefing_on, day_shows, is_day_of, leak, listed, open_desk, open_job,
  pitch_motor, slider, slip_ring, stage_times,
}
import ./plan { Stage }
import ./reason { reason_for }
import ./room { plan_at }
import ./samples { Outlook }
import ./span { Span, times_of }
import ./weather { Worsening }

with test_tabs

fn day_in_short(tab: BrowserTab) -> Text { day_shows(tab, ":is(.day-times, .day-saved, .margin)") }

test "README.md's example runs as shown" {
  tab = open_tab("/")
  expect tab.is_visible("9 of 12 jobs fit tomorrow") and is_day_of(tab, [converter, pitch_motor])
  expect day_in_short(tab) == "06:00–17:00 · 11 h at sea | 976 MWh | Fragile · to +0%"

  tab.type(slider, "10")
  expect is_day_of(tab, [converter, leak, slip_ring])
  expect day_in_short(tab) == "06:15–14:00 · 7 h 45 min at sea | 845 MWh | Fair · to +16%"

  tab.type(slider, "0")
  tab.click("Easing swell")
  tab.click("Heavy SWATH")
  expect tab.is_visible("11 of 12 jobs fit tomorrow")
  expect day_in_short(tab) == "08:00–19:45 · 11 h 45 min at sea | 976 MWh | Fair · to +11%"
  expect day_briefing_on(tab)[0] == "The day: 2 jobs (Heavy SWATH), Tuesday 2 March"
}

test "the jobs that fit are ranked by the energy that they save" {
  tab = open_tab("/")
  expect tab.is_visible("9 of 12 jobs fit tomorrow")
  expect listed(tab)[..3] == [pitch_motor, converter, leak]

  // Six days at 4 MW is 576 MWh. The converter costs 70% of that, and its 3 h stop gives up 3.6.
  expect tab.texts(css("#fits .saved"))[..3] == ["576 MWh", "400 MWh", "309 MWh"]
  expect tab.texts(css("#fits .saved")).last() == "60.3 MWh"
}

test "the other jobs say what stops them, with the most valuable first" {
  tab = open_tab("/")
  expect tab.texts(css("#left-off .reason"))
    == ["Needs high voltage", "Couldn't leave the turbine", "No window for work outside"]
}

test "the advice follows the slider" {
  tab = open_tab("/")
  expect advice_on(tab)
    == "Best: “Reset the tripped converter” at A03 and “Swap the pitch motor” at B07, sailing at 06:00 to save 976 MWh. It's fragile. A safer bet, at +10%: “Reset the tripped converter” at A03, “Mend the hydraulic leak” at C02 and “Clean the slip ring” at A12, sailing at 06:15 to save 845 MWh."
  tab.type(slider, "12")
  expect tab.is_visible("6 of 12 jobs fit if it's 12% worse")
  expect tab.has_text(css(".advice"), "Best: “Reset the tripped converter” at A03")
}

test "with too short a shift for any job, the top, the day and each row say why" {
  tab = open_tab("/")
  tab.type("Home by", "09:00")
  expect tab.is_visible("No job fits tomorrow")
  expect advice_on(tab) == "Try another boat, a longer shift or more skills."
  expect day_shows(tab, ".no-day") == "There's no day to plan, because no job fits."
  expect tab.texts(in_row("Remake the cable joint", css(".reason"))) == ["Needs high voltage"]
  expect tab.texts(css(".reason")).count(reason => reason == "Longer than the shift") == 11
}

type SampleBoat = Int where 0 <= it < 3
type InShift = Int where 24 <= it < 80

// The rules are proved, so they can say what's right. This tests that the views ask them about the
// right boat and weather, and print their answers in the right places.
test "the page shows what the rules give, for any boat, slider and sailing time" (
  outlook: Outlook,
  chosen_boat: SampleBoat,
  percent: Worsening,
  departure: InShift,
) {
  set_time_limit(15m)
  desk = Desk { ..Desk.sample(test_today), forecast: outlook.forecast(), chosen_boat }
  survey = Survey(desk)
  board = Board(survey, percent)
  (setup, choices, lost, left_off) = (board.setup, board.choices, board.lost, board.left_off)
  tab = open_desk(desk)
  tab.type(slider, "{percent}")

  expect listed(tab) == choices.map(choice => choice.job.title)
  expect tab.texts(css("#fits .times")) == choices.map(
    choice => Span { start: choice.plan.departure(), end: choice.plan.home() }.text()
  )
  for (id, jobs) in [("lost", lost), ("left-off", left_off)] {
    expect tab.texts(css("#{id} .title")) == jobs.map(job => job.title)
    expect tab.texts(css("#{id} .reason")) == jobs.map(
      job => reason_for(obstacle_to(job, setup) else panic("it's left off"), job, setup).headline
    )
  }

  margins = (choices.map(choice => choice.job) + lost).filter_map(job => survey.margins.get(job.id))
  expect tab.texts(css(".job .margin"))
    == margins.map(most => "{grade_of(most).label} · to +{most}%")

  if choices.last() is some(choice) {
    stages = setup.trip(choice.job)
    open_job(tab, choice.job.title)
    tab.type("Sailing time", "{departure}")
    times = attempt_from(departure, stages, setup.conditions())
      .bookings()
      .map(booking => times_of(booking.quarters))
    expect stage_times(tab).filter(text => text.contains(":")) == times
    expect tab.is_visible("Copy briefing")
      == (plan_at(departure, stages, setup.conditions()) is not none)
  }
}

test "nothing runs off the side, from a phone to a wide screen" {
  tab = open_tab("/")
  open_job(tab, pitch_motor)
  for width in [360, 820, 1200, 1600] {
    tab.resize(width, 800)
    expect not tab.overflows_horizontally(css("html"))

    // A job's lane is only true if it lines up with the hours of the forecast.
    chart = tab.bounding_box(css("[data-measure=wind] .lane"))
    for row in tab.bounding_boxes(css(".job.open .summary .lane, #day .lane")) {
      expect (chart.x - row.x).abs() < 0.5 and (chart.width - row.width).abs() < 0.5
    }
  }
}

// Every name is as long as it may be, in the widest letter, with nowhere to break.
fn desk_of_long_names() -> Desk {
  var desk = Desk.sample(test_today)
  for edit boat in desk.fleet { boat.name = "W".repeat(24) }
  for job in copy desk.backlog.jobs {
    desk.backlog.update(Job {
      ..job,
      title: "W".repeat(60),
      turbine: "W".repeat(22) + job.id.zero_pad(2),
      work: job.work.map(stage => Stage { ..stage, name: "W".repeat(40) }),
    })
  }

  desk
}

test "nothing runs out of its card on any screen, however long the names are" {
  set_time_limit(2m)
  tab = open_desk(each(Desk.sample(test_today), desk_of_long_names()))

  // One job has a plan, and the other has a reason that names a stage.
  tab.click(css(each("#fits .job:first-child .title", "#left-off .job:last-child .title")))
  for width in [320, 360, 390, 819, 820, 1200] {
    tab.resize(width, 800)
    spilling = ["html", ".masthead .words", ".panel", ".job-name", "#day .name", ".notes"].filter(
      part => tab.overflows_horizontally(css(part))
    )
    expect (width, spilling) == (width, [])
  }
}

test "random clicking and typing never breaks the page" {
  set_time_limit(120s)
  open_tab("/").run_random_steps(150)
}
