import ./clock { time_of }
import ./helpers { Sky, conditions_of, conditions_with }
import ./limits { Activity }

// An hour for each of sailing out, climbing aboard, leaving and sailing home, with a lift between.
fn trip_with_lift(hours: Int, can_pause: Bool = false) -> List<Stage> {
  [
    Stage { name: "Out", activity: :sailing, length: 4 },
    Stage { name: "Climb", activity: :climbing, length: 4 },
    Stage { name: "Lift", activity: :lifting, length: hours * 4, can_pause },
    Stage { name: "Leave", activity: :leaving, length: 4 },
    Stage { name: "Home", activity: :sailing, length: 4 },
  ]
}

fn first_times(stages: [Stage], marks: Str) -> Text {
  plan = all_plans(stages, conditions_of(marks)).first() else return "no plan"
  plan.bookings.map(booking => "{time_of(booking.start())}-{time_of(booking.end())}").join(" ")
}

test "a trip that exactly fills a calm shift fits, and a longer one doesn't" {
  expect first_times(trip_with_lift(2), "......")
    == "06:00-07:00 07:00-08:00 08:00-10:00 10:00-11:00 11:00-12:00"
  expect first_times(trip_with_lift(3), "......") == "no plan"
}

test "a lift that can't pause waits until it has one clear run" {
  expect first_times(trip_with_lift(2), "...w....")
    == "06:00-07:00 07:00-08:00 10:00-12:00 12:00-13:00 13:00-14:00"
  expect first_times(trip_with_lift(2), "...w...") == "no plan"
}

test "a stage that can pause sits out the bad hour" {
  plans = all_plans(trip_with_lift(2, can_pause: true), conditions_of("...w..."))
  expect plans.map(plan => plan.bookings[2].quarters) == [[32, 33, 34, 35, 40, 41, 42, 43]]
}

test "work that can be finished isn't planned if the crew couldn't leave or sail home" {
  expect first_times(trip_with_lift(1), "...ccc") == "no plan"
  expect first_times(trip_with_lift(1), "....XX") == "no plan"
  expect first_times(trip_with_lift(1), "cc..c") != "no plan"
}

test "the boat doesn't wait out a storm at sea" {
  expect first_times(trip_with_lift(1), ".s....") != "no plan"
  expect first_times(trip_with_lift(1), ".X....") == "no plan"
  expect first_times(trip_with_lift(1), "...X..") == "no plan"
}

test "the crew neither works nor waits aboard through an hour in which it couldn't leave" {
  expect first_times(trip_with_lift(2), "...c..") == "no plan"
  expect first_times(trip_with_lift(1), "...s..") == "no plan"
  expect first_times(trip_with_lift(2, can_pause: true), "...wc...") == "no plan"
}

test "the crew waits in the boat, and climbs so as to be aboard just as there's a way off again" {
  expect first_times(trip_with_lift(1), "...c...")
    == "06:00-07:00 09:00-10:00 10:00-11:00 11:00-12:00 12:00-13:00"
  expect first_times(trip_with_lift(1), "...s....")
    == "06:00-07:00 10:00-11:00 11:00-12:00 12:00-13:00 13:00-14:00"
}

test "a trip can end with the forecast, but not run past it" {
  expect all_plans(trip_with_lift(1), conditions_of("XXXXXXXXXXXXX.....")).map(plan => plan.home())
    == [96]
  expect all_plans(trip_with_lift(1), conditions_of("XXXXXXXXXXXXXX....")).is_empty()
}

// A slow model, which follows every state that the crew could be in from one quarter to the next. A
// state is a stage's position and how many of its quarters are done. It gives the soonest that a
// boat which sails at `departure` can be home. The crew is on the turbine once it has finished the
// second stage, until it has finished the last but one.
fn model_home(departure: Int, stages: [Stage], conditions: Conditions) -> Int? {
  var states = Set.of([(0, 0)])
  for quarter in departure..conditions.shift.end * 4 {
    weather = conditions.forecast.hours[quarter / 4]
    if not conditions.limits.sailing.allows(weather) { return none }
    var next = Set<(Int, Int)>()
    for (at, done) in states {
      stage = stages[at]
      if at > 1 and at + 1 < stages.size and not conditions.limits.leaving.allows(weather) {
        continue
      }

      if quarter > departure and (done == 0 or stage.can_pause) { next.add((at, done)) }
      if not conditions.limits.of(stage.activity).allows(weather) { continue }
      if done + 1 == stage.length and at + 1 == stages.size { return quarter + 1 }
      next.add(if done + 1 == stage.length { (at + 1, 0) } else { (at, done + 1) })
    }

    states = next
  }

  none
}

type Short = Int where 1 <= it <= 7

test "the sailing times and the times home are the ones that a slow model finds" (
  skies: [Sky; 10],
  calms: [Bool; 10],
  work: [(Activity, Short, Bool); 3],
) {
  // Three skies in five leave no way off, so with no more calms than that, little would fit.
  conditions = each(
    conditions_with(skies),
    conditions_with(List.filled_by(10, i => if calms[i] { Sky.calm } else { skies[i] })),
  )
  var stages: List<Stage> = [
    Stage { name: "Out", activity: :sailing, length: 2 },
    Stage { name: "Climb", activity: :climbing, length: 2 },
  ]
  for (activity, length, can_pause) in work {
    stages.push(Stage { name: "Work", activity, length, can_pause })
  }

  stages.push(Stage { name: "Leave", activity: :leaving, length: 2 })
  stages.push(Stage { name: "Home", activity: :sailing, length: 2 })

  var expected = List<(Int, Int)>()
  for departure in 24..64 {
    if model_home(departure, stages, conditions) is some(home) { expected.push((departure, home)) }
  }

  expect all_plans(stages, conditions).map(plan => (plan.departure(), plan.home())) == expected
}
