import ./helpers { test_today }
import ./shortlist { shortlist }

test "the sample day leaves three of its twelve jobs off the list" {
  desk = Desk.sample(test_today)
  expect shortlist(desk.backlog.jobs, desk.setup()).map(choice => choice.job.turbine)
    == ["B07", "A03", "C02", "E10", "D04", "C08", "A12", "A09", "B01"]
}
