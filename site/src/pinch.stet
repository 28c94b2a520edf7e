// Where a plan comes closest to one of its limits.
import ./clock { quarters_in_hour }
import ./limits { Activity }
import ./plan { Day, Plan, Stage }
import ./weather { Measure, Tenths }

pub data Pinch { quarter: Int, activity: Activity, measure: Measure, value: Tenths, limit: Tenths }

// How much of the limit is used, in thousandths.
pub fn Pinch.strain(self) -> Int {
  if @limit == 0 { 1000 } else { @value.units * 1000 / @limit.units }
}

fn pinch_at(quarter: Int, activity: Activity, day: Day) -> Pinch {
  weather = day.forecast.hours[quarter / quarters_in_hour]
  limit = day.limits.of(activity)
  wind = Pinch { quarter, activity, measure: :wind, value: weather.wind, limit: limit.wind }
  waves = Pinch { quarter, activity, measure: :waves, value: weather.waves, limit: limit.waves }
  if wind.strain() > waves.strain() { wind } else { waves }
}

pub fn tightest(plan: Plan, stages: [Stage], day: Day) -> Pinch {
  var worst = pinch_at(plan.departure(), :sailing, day)
  for i, booking in plan.bookings {
    for quarter in booking.quarters {
      pinch = pinch_at(quarter, stages[i].activity, day)
      if pinch.strain() > worst.strain() { worst = pinch }
    }
  }

  // The boat is held to its sailing limits for as long as it stands by.
  for quarter in plan.departure()..plan.home() {
    pinch = pinch_at(quarter, :sailing, day)
    if pinch.strain() > worst.strain() { worst = pinch }
  }

  worst
}
