// What a plan is, and what makes one safe. Finding one is left to schedule.stet.
import ./clock { hours_in_day, quarters_in_day, quarters_in_hour }
import ./limits { Activity, Limits }
import ./weather { Forecast }

// A stage takes a whole number of quarter hours.
pub type Length = Int where 1 <= it <= quarters_in_day

pub data Stage { name: Text, activity: Activity, length: Length, can_pause: Bool = false }

// A trip sails out, climbs aboard, does its work, leaves and sails home. Its first stage never
// waits: the boat either sails or stays in harbor.
pub fn is_trip(stages: [Stage]) -> Bool {
  stages.size >= 4
    and stages[0].activity == :sailing
    and not stages[1].can_pause
    and stages[stages.size - 2].activity == :leaving
}

// The crew is on the turbine for the stage at this position, which is work or leaving.
pub fn is_aboard_for(position: Int, stages: [Stage]) -> Bool { 2 <= position < stages.size - 1 }

// The crew can sail from the hour `start`, and has to be home by the hour `end`.
pub data Shift { start: Int, end: Int } where 0 <= start < end <= hours_in_day

pub fn Shift.first_quarter(self) -> Int { @start * quarters_in_hour }
pub fn Shift.end_quarter(self) -> Int { @end * quarters_in_hour }

// All that a plan has to fit into.
pub data Conditions { forecast: Forecast, limits: Limits, shift: Shift }

// Nothing is allowed outside the forecast, where the weather isn't known.
pub fn Conditions.allows(self, activity: Activity, quarter: Int) -> Bool {
  0 <= quarter < quarters_in_day
    and @limits.of(activity).allows(@forecast.hours[quarter / quarters_in_hour])
}

// The quarter hours in which one stage is done, in order.
pub data Booking { quarters: List<Int> } where quarters.size >= 1

pub fn Booking.start(self) -> Int { @quarters[0] }
pub fn Booking.end(self) -> Int { @quarters[@quarters.size - 1] + 1 }

// A trip, with a booking for each of its stages. The crew waits in any gaps between them.
pub data Plan { bookings: List<Booking> } where bookings.size >= 4

pub fn Plan.departure(self) -> Int { @bookings[0].start() }
pub fn Plan.home(self) -> Int { @bookings[@bookings.size - 1].end() }

pub fn Plan.climbing(self) -> Int { @bookings[1].start() }

// The crew's stay on the turbine runs from the end of climbing aboard to the end of leaving.
pub fn Plan.aboard(self) -> Int { @bookings[1].end() }
pub fn Plan.leaving(self) -> Int { @bookings[@bookings.size - 2].start() }
pub fn Plan.off(self) -> Int { @bookings[@bookings.size - 2].end() }

pub fn Plan.time_at_sea(self) -> Int { @home() - @departure() }

// The quarters at sea in which no stage is under way.
pub fn Plan.waiting(self) -> Int {
  @time_at_sea() - @bookings.sum(booking => booking.quarters.size)
}

// The stage gets all the time that it needs, within its own limits, and in one piece unless it can
// be paused.
pub spec fn is_sound(booking: Booking, stage: Stage, conditions: Conditions) -> Bool {
  quarters = booking.quarters
  quarters.size == stage.length
    and every quarter in quarters { conditions.allows(stage.activity, quarter) }
    and every i in 0..quarters.size {
      every j in i + 1..quarters.size { quarters[i] < quarters[j] }
    }
    and (stage.can_pause or every i in 0..quarters.size { quarters[i] == quarters[0] + i })
}

// Every stage is soundly booked, one after another, inside the shift. The boat stands by while the
// crew works or waits, so the weather has to be fit for sailing from departure until it's home.
// Someone may have to be fetched at any moment, so it has to be fit for leaving for the whole stay.
pub spec fn is_safe(plan: Plan, stages: [Stage], conditions: Conditions) -> Bool {
  bookings = plan.bookings
  bookings.size == stages.size
    and every i in 0..stages.size { is_sound(bookings[i], stages[i], conditions) }
    and every i in 0..stages.size {
      every j in i + 1..stages.size { bookings[i].end() <= bookings[j].start() }
    }
    and conditions.shift.first_quarter() <= plan.departure()
    and plan.home() <= conditions.shift.end_quarter()
    and every quarter in plan.departure()..plan.home() { conditions.allows(:sailing, quarter) }
    and every quarter in plan.aboard()..plan.off() { conditions.allows(:leaving, quarter) }
}
