// Where a plan comes closest to one of its limits.
import ./clock { quarters_in_day, quarters_in_hour }
import ./limits { Activity }
import ./plan { Conditions, Plan, Stage, is_safe }
import ./weather { Measure, Tenths }

// A part of a limit, in thousandths.
pub type Share = Int where 0 <= it <= 1000

// In this quarter, the wind and the waves are each less than `share` of the activity's limit.
pub spec fn is_under(
  share: Share,
  activity: Activity,
  quarter: Int,
  conditions: Conditions,
) -> Bool {
  if not (0 <= quarter < 96) { return false }
  (weather, limit) = (conditions.forecast.hours[quarter / 4], conditions.limits.of(activity))
  weather.wind.units * 1000 < share * limit.wind.units
    and weather.waves.units * 1000 < share * limit.waves.units
}

// Every stage stays under `share` of its limits, and so does the boat for as long as it's out.
// The limits for leaving count for the whole stay.
pub spec fn keeps_under(share: Share, plan: Plan, stages: [Stage], conditions: Conditions) -> Bool {
  every i, booking in plan.bookings {
    every quarter in booking.quarters { is_under(share, stages[i].activity, quarter, conditions) }
  }
    and every quarter in plan.departure()..plan.home() {
      is_under(share, :sailing, quarter, conditions)
    }
    and every quarter in plan.aboard()..plan.off() {
      is_under(share, :leaving, quarter, conditions)
    }
}

// A wind speed or a wave height. The wind's scale is the longer of the two.
pub type Reading = Tenths where 0 <= it <= 60

pub data Pinch {
  quarter: Int,
  activity: Activity,
  measure: Measure,
  value: Reading,
  limit: Reading,
}

// How much of the limit is used, in thousandths.
pub fn Pinch.strain(self) -> Int {
  if @limit == 0 { 1000 } else { @value.units * 1000 / @limit.units }
}

fn pinch_at(quarter: Int, activity: Activity, conditions: Conditions) -> Pinch {
  require 0 <= quarter < quarters_in_day
  claim every share: Share {
    (result.strain() < share) == is_under(share, activity, quarter, conditions)
  }

  weather = conditions.forecast.hours[quarter / quarters_in_hour]
  limit = conditions.limits.of(activity)
  wind = Pinch { quarter, activity, measure: :wind, value: weather.wind, limit: limit.wind }
  waves = Pinch { quarter, activity, measure: :waves, value: weather.waves, limit: limit.waves }
  if wind.strain() > waves.strain() { wind } else { waves }
}

pub fn tightest(plan: Plan, stages: [Stage], conditions: Conditions) -> Pinch {
  require plan.bookings.size == stages.size
  require every booking in plan.bookings { are_in_forecast(booking.quarters) }
  claim never panics
  claim if is_safe(plan, stages, conditions) {
    result.value <= result.limit and 0 <= result.strain() <= 1000
  }

  // The plan comes this close to a limit, and no closer.
  claim every share: Share {
    if is_safe(plan, stages, conditions) {
      (result.strain() < share) == keeps_under(share, plan, stages, conditions)
    }
  }

  var worst = pinch_at(plan.departure(), :sailing, conditions)
  for i, booking in plan.bookings {
    invariant every share: Share {
      (worst.strain() < share)
        == (is_under(share, :sailing, plan.departure(), conditions) and every j in 0..i {
          every quarter in plan.bookings[j].quarters {
            is_under(share, stages[j].activity, quarter, conditions)
          }
        })
    }

    worst = tighter_in(booking.quarters, stages[i].activity, conditions, worst)
  }

  // The boat is held to its limits for as long as it stands by, and the crew needs a way off for as
  // long as it's aboard.
  worst = tighter_between(plan.departure(), plan.home(), :sailing, conditions, worst)
  tighter_between(plan.aboard(), plan.off(), :leaving, conditions, worst)
}

// The tightest of the quarters from `start` up to `end`, unless `so_far` is as tight.
fn tighter_between(
  start: Int,
  end: Int,
  activity: Activity,
  conditions: Conditions,
  so_far: Pinch,
) -> Pinch {
  require 0 <= start and end <= quarters_in_day
  claim every share: Share {
    (result.strain() < share)
      == (so_far.strain() < share
        and every quarter in start..end { is_under(share, activity, quarter, conditions) })
  }

  var worst = so_far
  for quarter in start..end {
    pinch = pinch_at(quarter, activity, conditions)
    if pinch.strain() > worst.strain() { worst = pinch }
  }

  worst
}

// The tightest of these quarters, unless `so_far` is as tight.
fn tighter_in(quarters: [Int], activity: Activity, conditions: Conditions, so_far: Pinch) -> Pinch {
  require are_in_forecast(quarters)
  claim every share: Share {
    (result.strain() < share)
      == (so_far.strain() < share
        and every quarter in quarters { is_under(share, activity, quarter, conditions) })
  }

  var worst = so_far
  for quarter in quarters {
    pinch = pinch_at(quarter, activity, conditions)
    if pinch.strain() > worst.strain() { worst = pinch }
  }

  worst
}

fn are_in_forecast(quarters: [Int]) -> Bool {
  quarters.all(quarter => 0 <= quarter < quarters_in_day)
}
