// What's to blame when a job doesn't fit. `obstacle_to` chooses among the crew, the shift's length
// and the weather, and `blame_for` says what stopped a trip that got stuck. In each, the first that
// applies wins. The words are left to reason.stet.
import ./attempt { StuckTrip, furthest_trip }
import ./clock { hours_in_day, quarters_in_day }
import ./job { Job, Skill }
import ./plan { Conditions, Plan, Shift, Stage, is_aboard_for, is_safe }
import ./schedule { book, plan_from }
import ./setup { Setup, is_possible }

pub type Obstacle = skills(List<Skill>) | hands | too_long(quarters: Int) | weather(StuckTrip)

// There's none only if the job fits.
pub fn obstacle_to(job: Job, setup: Setup) -> Obstacle? {
  // Whatever is blamed really is in the way, and the weather only once the rest is in order.
  spec trip = setup.trip(job)
  spec needed = trip.sum(stage => Int(stage.length))
  spec available = (setup.shift.end - setup.shift.start) * 4
  claim match result {
    some(:skills(missing)) => missing.size > 0 and every skill: Skill {
      missing.has(skill) == (job.skills.has(skill) and not setup.crew.skills.has(skill))
    }
    some(:hands) => setup.crew.hands < job.hands
    some(:too_long(quarters)) => quarters == needed and needed > available
    some(:weather(stuck)) =>
      setup.crew.can_do(job) and needed <= available and stuck.bookings.size < trip.size
    none => is_possible(job, setup)
  }

  lacking = setup.crew.lacks(job)
  if not lacking.is_empty() { return :skills(lacking) }
  if setup.crew.hands < job.hands { return :hands }

  stages = setup.trip(job)
  length = stages.sum(stage => Int(stage.length))
  if length > setup.shift.end_quarter() - setup.shift.first_quarter() { return :too_long(length) }
  :weather(try furthest_trip(stages, setup.conditions()))
}

// What sets a stuck trip's deadline. It needn't be what's to blame, since the next stage may have
// had no room anyway.
pub type Cutoff = no_way_off | end_of_shift | too_rough_to_sail_out | too_rough_to_stay_out

pub fn cutoff_of(trip: StuckTrip, shift: Shift) -> Cutoff {
  if trip.deadline < trip.home_by { return :no_way_off }
  if trip.deadline == shift.end_quarter() { return :end_of_shift }
  if trip.bookings.is_empty() { :too_rough_to_sail_out } else { :too_rough_to_stay_out }
}

// The next stage couldn't be over before the boat has to be home, even in a flat calm.
pub fn is_out_of_time(trip: StuckTrip, stages: [Stage]) -> Bool {
  trip.home_by - trip.ready < trip.next_stage(stages).length
}

pub type Blame = way_off | shift | time | next_stage

pub fn blame_for(trip: StuckTrip, stages: [Stage], conditions: Conditions) -> Blame {
  (stage, cutoff) = (trip.next_stage(stages), cutoff_of(trip, conditions.shift))

  // The way off, if the stage would have had room without it.
  if cutoff == :no_way_off and book(stage, conditions, trip.ready, trip.home_by) is not none {
    return :way_off
  }

  // The shift, if it ends on a crew that's under way, and that the weather would have let go on.
  if cutoff == :end_of_shift
      and not trip.bookings.is_empty()
      and is_out_of_time(trip, stages)
      and could_go_on(trip, stages, conditions) {
    return :shift
  }

  // The time, for work that wouldn't have fitted whatever its own weather.
  is_work = stage.activity is :lifting | :inside | :outside
  if is_work and is_out_of_time(trip, stages) { :time } else { :next_stage }
}

// The rest of the forecast wouldn't stop a crew that stayed out after its shift.
fn could_go_on(trip: StuckTrip, stages: [Stage], conditions: Conditions) -> Bool {
  proved require trip.bookings.size < stages.size

  // Asking the crew to stay later isn't in vain, so long as what's left would fit before midnight.
  spec left = stages[trip.bookings.size..].sum(stage => Int(stage.length))
  spec all_evening = Conditions {
    ..conditions,
    shift: Shift { start: conditions.shift.start, end: 24 },
  }

  claim if result and trip.ready + left <= 24 * 4 {
    any plan: Plan {
      is_safe(plan, stages, all_evening) and plan.departure() == trip.departure
    }
  }

  until_midnight = Conditions {
    ..conditions,
    shift: Shift { start: conditions.shift.start, end: hours_in_day },
  }

  plan_from(trip.departure, stages, until_midnight) is not none
    or outlasts_the_forecast(trip, stages, conditions)
}

// The weather would let the crew go straight on, and it would still be out at midnight.
fn outlasts_the_forecast(trip: StuckTrip, stages: [Stage], conditions: Conditions) -> Bool {
  var start = trip.ready
  for i in trip.bookings.size..stages.size {
    for quarter in start..min(start + stages[i].length, quarters_in_day) {
      has_way_off = not is_aboard_for(i, stages) or conditions.allows(:leaving, quarter)
      is_fit =
        conditions.allows(stages[i].activity, quarter) and conditions.allows(:sailing, quarter)
      if not (is_fit and has_way_off) { return false }
    }

    start += stages[i].length
  }

  start > quarters_in_day
}
