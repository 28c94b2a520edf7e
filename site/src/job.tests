import ./helpers { job_with }

test "a trip has the work between the transfers, and rounds the passage up" {
  job = Job { ..job_with(1, :lifting, 6), miles: 21 }
  expect job.trip(20).map(stage => "{stage.activity.name} {stage.length}")
    == ["sailing 5", "climbing 2", "lifting 6", "leaving 2", "sailing 5"]
}

test "a crew needs every skill, and enough people" {
  job = Job { ..job_with(1, :inside, 4), hands: 3, skills: [:rigging, :electrical] }
  expect Crew { hands: 3, skills: [:electrical, :mechanical, :rigging] }.can_do(job)
  expect not Crew { hands: 2, skills: [:electrical, :rigging] }.can_do(job)
  expect not Crew { hands: 6, skills: [:rigging] }.can_do(job)
  expect Crew { hands: 6, skills: [:rigging] }.lacks(job) == [Skill.electrical]
}

test "restarting a stopped turbine saves 4 MW for every day that it would have stood" {
  expect job_with(1, :inside, 8).kwh_saved(5) == 4000 * 24 * 5
}

test "a turbine that still runs gives up its output while it's worked on" {
  // It regains 1 MW for 48 hours, and gives up 3 MW for 3 hours.
  expect job_with(1, :inside, 8, percent_lost: 25).kwh_saved(2) == 48_000 - 9000
  expect job_with(1, :inside, 8, percent_lost: 1).kwh_saved(1) == 960 - 11_880
}
