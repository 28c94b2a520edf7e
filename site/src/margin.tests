import ./helpers { Sky, conditions_of, conditions_with, job_with, setup_for }
import ./limits { Activity }
import ./shortlist { shortlist }
import ./weather { Forecast, Weather }

test "the margin is set by the limit that's reached first" {
  // Waves of 1 m reach the limit for leaving, which is 1.2 m, when they're 20% higher.
  expect margin(job_with(1, :inside, 4), setup_for(conditions_of("......"))) == 20
  expect margin(job_with(1, :lifting, 4), setup_for(conditions_of("wwwwww"))) is none
}

test "the margin runs from nothing, at a limit, to the whole slider, in a flat calm" {
  setup = setup_for(conditions_of("......"))
  at_limit = Forecast { hours: List.filled(24, Weather { wind: 10, waves: 0 }) }
  flat = Forecast { hours: List.filled(24, Weather { wind: 0, waves: 0 }) }
  expect margin(job_with(1, :lifting, 4), Setup { ..setup, forecast: at_limit }) == 0
  expect margin(job_with(1, :lifting, 4), Setup { ..setup, forecast: flat }) == 50
}

test "a job is listed up to its margin, and no further" (
  skies: [Sky; 8],
  activity: Activity,
  percent: Worsening,
) {
  (job, setup) = (job_with(1, activity, 5), setup_for(conditions_with(skies)))
  is_listed = not shortlist([job], setup.worsened(percent)).is_empty()
  expect is_listed == (margin(job, setup) is some(most) and percent <= most)
}

expect [0, 9, 10, 24, 25].map(percent => grade_of(percent).name)
  == ["fragile", "fragile", "fair", "fair", "sturdy"]
