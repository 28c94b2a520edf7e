import ./attempt { attempt_from }
import ./helpers { Sky, conditions_of, conditions_with, job_with, roped_lift, setup_for }
import ./limits { Activity }
import ./obstacle { obstacle_to }
import ./plan { Shift }
import ./schedule { plan_from }
import ./shortlist { shortlist }

fn reason_with(job: Job, setup: Setup) -> Reason {
  expect shortlist([job], setup).is_empty()
  reason_for(obstacle_to(job, setup) else panic("it doesn't fit"), job, setup)
}

fn reason_in(job: Job, marks: Str) -> Reason { reason_with(job, setup_for(conditions_of(marks))) }

const lift = job_with(1, :lifting, 4)

test "the crew and the shift are blamed before the weather is" {
  skilled = Job { ..lift, skills: [:rigging, :mechanical, :high_voltage] }
  expect reason_in(skilled, "XXXX").headline == "Needs rigging, high voltage"
  expect reason_in(Job { ..lift, hands: 4 }, "XXXX").detail
    == "It takes 4 technicians, and the crew has 2."
  expect reason_in(lift, "XXX").detail
    == "Even in a flat calm the trip takes 4 h, and the shift is 3 h."
}

test "the headline names the stage at which the best attempt gets stuck" {
  expect reason_in(lift, "XXXX").headline == "Too rough to sail"
  expect reason_in(lift, "ssss").headline == "Couldn't climb aboard"
  expect reason_in(lift, "wwww").headline == "No window for lifting"
  expect reason_in(lift, "cccc").headline == "No way off from 07:30"
  expect reason_in(job_with(1, :lifting, 2), "..cc").headline == "Couldn't leave the turbine"
  expect reason_in(lift, "...XX").headline == "Couldn't get home"
  expect reason_in(lift, "..XXX").headline == "Couldn't finish in time"
}

test "a storm that ends too late for the boat to get out is blamed on sailing out" {
  expect reason_in(Job { ..lift, miles: 25 }, "XXXXX.").headline == "Too rough to sail"
}

test "a job that only runs out of shift says that, whichever stage it has got to" {
  expect reason_in(lift, each("XX..", "X...", "sss.")).headline == "Runs out of shift"
}

test "the shift isn't blamed if the weather would have stopped the crew just after it" {
  var setup = setup_for(conditions_of("X..."))
  setup.forecast.hours[10] = Sky.storm.weather
  expect reason_with(lift, setup).headline == "Couldn't get home"
}

test "wind that only stops work inside is named as that" {
  var setup = setup_for(conditions_of("...."))
  setup.boat.limits.inside.wind = 4
  job = job_with(1, :inside, 4)
  expect reason_with(job, setup).headline == "No window for work inside"
}

test "the detail gives the stage's needs and the times" {
  expect reason_in(lift, "wwwww").detail
    == "“Work” needs 1 h unbroken, with wind up to 10.0 m/s and waves up to 1.8 m. The crew would be ready at 07:30, but wouldn't get that before the shift ends at 11:00."
  expect reason_in(lift, "...XX").detail
    == "The crew would be ready for “Sail home” at 09:00. That takes 1 h, so it can't be done before it gets too rough for the boat at 09:00."
}

test "an attempt that would have no way off says from when" {
  expect reason_in(lift, "..cc") == Reason {
    headline: "No way off from 08:00",
    detail: "“Work” needs 1 h unbroken, with wind up to 10.0 m/s and waves up to 1.8 m. The crew would be ready at 07:30, but wouldn't get that in time: it would have no way off from 08:00.",
  }
}

test "a stage that has no window anyway keeps the headline, though the way off ends the attempt" {
  var setup = setup_for(conditions_of("...cc"))
  setup.boat.limits.lifting.wind = 4
  reason = reason_with(lift, setup)
  expect reason.headline == "No window for lifting"
  expect reason.detail.ends_with("no way off from 09:00.")
}

test "every job that's left off has a reason" (skies: [Sky; 6], activity: Activity) {
  (job, setup) = (job_with(1, activity, 7), setup_for(conditions_with(skies)))
  if shortlist([job], setup).is_empty() { expect not reason_with(job, setup).detail.is_empty() }
}

// A storm is the only bad weather here. The work is inside, where only the boat's limits stop it,
// so the longest calm says how far a crew gets: 5 quarters out, 2 to climb, 3 of work and 2 to
// leave.
test "the headline is about the first stage that no calm is long enough for" {
  storms = each(0..256)
  var marks = "", calm = 0, longest = 0
  for hour in 0..8 {
    is_storm = (storms >> hour) & 1 == 1
    marks.add(if is_storm { "X" } else { "." })
    calm = if is_storm { 0 } else { calm + 4 }
    longest = max(longest, calm)
  }

  if longest >= 17 { return }
  expect reason_in(Job { ..job_with(1, :inside, 3), miles: 25 }, marks).headline == match longest {
    0 | 4 => "Too rough to sail"
    _ if calm == longest => "Runs out of shift"  // The last calm goes on into the night.
    8 => "Couldn't finish in time"
    else => "Couldn't get home"
  }
}

// An evening's skies from 16:00, with a shift from then until `end`. It can be moved to an earlier
// hour, to see what would become of a trip if midnight didn't cut it short.
fn evening_of(skies: [Sky], end: Int, earlier_by: Int = 0) -> Conditions {
  var conditions = conditions_with([Sky.calm])
  for i, sky in skies { conditions.forecast.hours[16 - earlier_by + i] = sky.weather }
  conditions.shift = Shift { start: 16 - earlier_by, end }
  conditions
}

test "the shift is blamed just when staying later would do, or only midnight is in the way" {
  set_time_limit(2m)
  (bad, hours) = (each(Sky.windy, Sky.choppy, Sky.swell, Sky.storm), each(0..256))
  skies = List.filled_by(8, hour => if (hours >> hour) & 1 == 1 { bad } else { Sky.calm })
  stages = setup_for(conditions_of(".")).trip(roped_lift())
  for end in 20..=24 {
    conditions = evening_of(skies, end)
    for departure in 16 * 4..end * 4 by 3 {
      :stuck(trip) = attempt_from(departure, stages, conditions) else continue
      left = stages[trip.bookings.size..].map(stage => Int(stage.length))
      is_cut_by_shift =
        left.size < stages.size and trip.deadline == end * 4 and trip.ready + left[0] > end * 4
      fits_later = plan_from(departure, stages, evening_of(skies, 24)) is not none
      never_waits = plan_from(departure - 40, stages, evening_of(skies, 24, earlier_by: 10))?.home()
        == trip.ready + left.sum() - 40
      expect (end, departure, headline_for(trip, stages, conditions) == "Runs out of shift")
        == (end, departure, is_cut_by_shift and (fits_later or never_waits))
    }
  }
}
