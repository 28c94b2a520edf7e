import ./helpers { conditions_of, job_with, setup_for }
import ./schedule { all_plans }

fn tightest_on(conditions: Conditions) -> Pinch {
  stages = setup_for(conditions).trip(job_with(1, :lifting, 2))
  tightest(all_plans(stages, conditions)[0], stages, conditions)
}

test "the closest call can come while the boat only stands by" {
  // The crew waits in the boat for an hour in which it can't climb aboard.
  var conditions = conditions_of(".....")
  conditions.forecast.hours[7].wind = 17.5
  expect tightest_on(conditions)
    == Pinch { quarter: 28, activity: :sailing, measure: :wind, value: 17.5, limit: 18 }
}

test "the closest call can be the way off, in an hour when the crew is only working" {
  var conditions = conditions_of("......")
  conditions.forecast.hours[8].waves = 1.1
  stages = setup_for(conditions).trip(job_with(1, :inside, 12))
  expect tightest(all_plans(stages, conditions)[0], stages, conditions)
    == Pinch { quarter: 32, activity: :leaving, measure: :waves, value: 1.1, limit: 1.2 }
}

test "a flat sea against a limit of nothing is as close as a call can be" {
  var conditions = conditions_of("....")
  conditions.forecast.hours[7].waves = 0
  conditions.limits.lifting.waves = 0
  expect tightest_on(conditions)
    == Pinch { quarter: 30, activity: :lifting, measure: :waves, value: 0, limit: 0 }
}
