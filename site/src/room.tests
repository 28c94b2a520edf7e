import ./clock { time_of }
import ./helpers { conditions_of, conditions_with_winds, job_with, roped_lift, setup_for }

// When a lift of an hour begins, with these winds from 08:00 on, if the boat sails at 06:15.
fn lift_begins(winds: [WindLimit]) -> Text {
  conditions = conditions_with_winds(winds)
  plan = plan_at(25, setup_for(conditions).trip(roped_lift()), conditions) else return "no plan"
  time_of(plan.bookings[3].start())
}

test "a stage moves past hours that are only a little calmer, to the calmest" {
  expect lift_begins([10, 9.6, 9.2]) == "10:00"
  expect lift_begins([9.2, 9.6, 10]) == "08:00"
}

test "a stage isn't put off for an hour that's no calmer" {
  expect lift_begins([10, 10, 10]) == "08:00"
}

test "the boat isn't kept out longer for the sake of a calmer hour" {
  expect lift_begins([10, 5, 5]) == "08:00"
}

test "a crew that has to wait anyway stays in the boat while its way off is a close call" {
  // There's no lifting until 09:00. The crew could be aboard at 07:30, in waves right at the limit.
  var conditions = conditions_of(".ww...")
  conditions.forecast.hours[7].waves = 1.2
  plan = plan_at(24, setup_for(conditions).trip(job_with(1, :lifting, 4)), conditions)
    else panic("it fits")
  expect (time_of(plan.aboard()), time_of(plan.home())) == ("08:00", "11:30")
}
