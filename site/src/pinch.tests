import ./helpers { day_of, job_with, setup_for }
import ./schedule { all_plans }

fn tightest_on(day: Day) -> Pinch {
  stages = setup_for(day).trip(job_with(1, :lifting, 2))
  tightest(all_plans(stages, day)[0], stages, day)
}

test "the closest call can come while the boat only stands by" {
  // The lift is done by 08:00, and the crew waits out an hour in which it can't leave.
  var day = day_of(".....")
  day.forecast.hours[8].wind = 17.5
  expect tightest_on(day)
    == Pinch { quarter: 32, activity: :sailing, measure: :wind, value: 17.5, limit: 18 }
}

test "a flat sea against a limit of nothing is as close as a call can be" {
  var day = day_of("....")
  day.forecast.hours[7].waves = 0
  day.limits.lifting.waves = 0
  expect tightest_on(day)
    == Pinch { quarter: 30, activity: :lifting, measure: :waves, value: 0, limit: 0 }
}
