import ./desk { Desk }
import ./figures { megawatt_hours }
import ./helpers { conditions_of, desk_for, job_with, test_today }
import ./job { Job }
import ./margin { sailing_margin }
import ./no_voyage { why_no_voyage }

fn proposed(desk: Desk, percent: Worsening) -> Proposal? {
  survey = Survey(desk)
  proposal_however_long(Board(survey, percent), survey)
}

fn turbines(voyage: Voyage) -> Text { voyage.jobs().map(job => job.turbine).join(" ") }

test "the sample day changes its jobs just past each margin" {
  percent = each(0..=50)
  proposal = proposed(Desk.sample(test_today), percent) else panic("the slip ring always fits")
  expect (turbines(proposal.voyage), Int(proposal.margin)) == match percent {
    0 => ("B07 A03", 0)
    1..=16 => ("A03 C02 A12", 16)
    17..=27 => ("A03 C02", 27)
    28..=40 => ("A03", 40)
    else => ("A12", 50)
  }
}

test "only a fragile day comes with a safer one" {
  safer = proposed(Desk.sample(test_today), 0)?.safer else panic("it's fragile")
  expect (turbines(safer), megawatt_hours(safer.kwh_saved(6))) == ("A03 C02 A12", "845 MWh")
  expect proposed(Desk.sample(test_today), 1)?.safer is none
}

test "a day of one job has its row's plan and margins" {
  (percent, survey) = (each(28..=50), Survey(Desk.sample(test_today)))
  proposal = proposed(Desk.sample(test_today), percent) else panic("the slip ring always fits")
  row = Board(survey, percent).choices[0]
  expect proposal.voyage.teams.map(team => team.plan) == [row.plan]
  expect survey.margins.get(row.job.id) == proposal.margin
  expect sailing_margin(row.plan.departure(), row.job, survey.as_forecast)
    == proposal.sailing_margin
}

test "with no candidates there's no day, and the reason is given" {
  (useful, costly) = (job_with(1, :inside, 4), job_with(2, :inside, 4, percent_lost: 1))
  left_out = Job { ..useful, is_left_out: true }
  cases: List<(List<Job>, Text)> = [
    ([], "no job fits."),
    ([job_with(1, :inside, 40)], "no job fits."),
    ([left_out], "every job that fits is left out."),
    ([Job { ..costly, is_left_out: true }], "every job that fits is left out."),
    ([left_out, costly], "every job that fits and saves something is left out."),
    ([costly], "no job that fits would save anything."),
  ]
  for (jobs, reason) in cases {
    desk = desk_for(conditions_of("......"), jobs)
    expect proposed(desk, 0) is none
    expect why_no_voyage(Board(Survey(desk), 0).choices).in_the_panel()
      == "There's no day to plan, because {reason}"
  }
}
