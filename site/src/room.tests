import ./clock { time_of }
import ./helpers { day_of, job_with, setup_for }

// When a lift of an hour begins, with these winds from 08:00 on, if the boat sails at 06:30.
fn lift_begins(marks: Str, winds: [WindLimit]) -> Text {
  var day = day_of(marks)
  for i, wind in winds { day.forecast.hours[8 + i].wind = wind }
  plan = plan_at(26, setup_for(day).trip(job_with(1, :lifting, 4)), day) else return "no plan"
  time_of(plan.bookings[2].start())
}

test "a stage moves past hours that are only a little calmer, to the calmest" {
  expect lift_begins("..sss..", [10, 9.6, 9.2]) == "10:00"
  expect lift_begins("..sss..", [9.2, 9.6, 10]) == "08:00"
}

test "a stage isn't put off for an hour that's no calmer" {
  expect lift_begins("..sss..", [10, 10, 10]) == "08:00"
}

test "the boat isn't kept out longer for the sake of a calmer hour" {
  expect lift_begins(".......", [10, 5, 5]) == "08:00"
}
