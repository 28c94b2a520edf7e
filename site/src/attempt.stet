// How far a trip gets, if the boat sails at a given time. What's to blame for one that gets stuck
// is left to obstacle.stet.
import ./plan { Booking, Conditions, Plan, Stage, is_aboard_for, is_safe, is_sound, is_trip }
import ./room { plan_at }
import ./schedule { allowed_until, book_all, deadline_for, next_way_off, plan_from }

pub type Attempt = works(Plan) | stuck(StuckTrip)

// A trip with bookings for only its first stages. The next one had to be done between `ready` and
// `deadline`. That's `home_by`, when the boat has to be home, or sooner if the crew would have no
// way off.
pub data StuckTrip {
  departure: Int,
  bookings: List<Booking>,
  ready: Int,
  deadline: Int,
  home_by: Int,
}

pub fn Attempt.bookings(self) -> [Booking] {
  match self {
    :works(plan) => plan.bookings
    :stuck(trip) => trip.bookings
  }
}

pub fn StuckTrip.next_stage(self, stages: [Stage]) -> read Stage { stages[@bookings.size] }

// The crew never works or waits aboard without a way off.
spec fn have_a_way_off(bookings: [Booking], stages: [Stage], conditions: Conditions) -> Bool {
  every i, booking in bookings {
    if is_aboard_for(i, stages) {
      every quarter in bookings[1].end()..booking.end() { conditions.allows(:leaving, quarter) }
    }
  }
}

// Nor is it marked as stuck there without one. If the trip is cut short before the boat has to be
// home, that's because it really would have none.
spec fn StuckTrip.ends_with_the_way_off(self, stages: [Stage], conditions: Conditions) -> Bool {
  if is_aboard_for(@bookings.size, stages) {
    every quarter in @bookings[1].end()..@deadline { conditions.allows(:leaving, quarter) }
      and (@deadline == @home_by or not conditions.allows(:leaving, @deadline))
  } else {
    @deadline == @home_by
  }
}

pub fn attempt_from(departure: Int, stages: [Stage], conditions: Conditions) -> Attempt {
  require is_trip(stages) and conditions.shift.first_quarter() <= departure
  claim match result {
    :works(plan) => plan_at(departure, stages, conditions) == plan
    :stuck(trip) => plan_at(departure, stages, conditions) is none
      and trip.bookings.size < stages.size
      and trip.ends_with_the_way_off(stages, conditions)
  }

  // Even if it gets stuck, no stage is drawn in an hour that's over its limits.
  claim every i, booking in result.bookings() { is_sound(booking, stages[i], conditions) }
  claim if result.bookings().first() is some(first) { first.start() == departure }
  claim have_a_way_off(result.bookings(), stages, conditions)

  if plan_at(departure, stages, conditions) is some(plan) { return :works(plan) }

  // Waiting in the boat for a later way off may get further.
  home_by = deadline_for(departure, conditions)
  var best = stuck_trip(departure, departure, home_by, stages, conditions)
  var aboard_from = departure
  while aboard_from < home_by {
    invariant aboard_from >= 0 and best.is_stuck_from(departure, stages, conditions)

    aboard_from = next_way_off(aboard_from, home_by, conditions)
    if aboard_from == home_by { break }
    trip = stuck_trip(departure, aboard_from, home_by, stages, conditions)
    if trip.reach() > best.reach() { best = trip }
  }

  :stuck(best)
}

// Of all the shift's sailing times, the trip that gets furthest, or none if one of them works. Of
// those that tie, it's the last to sail, which waits the least.
pub fn furthest_trip(stages: [Stage], conditions: Conditions) -> StuckTrip? {
  claim match result {
    some(trip) => trip.bookings.size < stages.size
    none => any plan: Plan { is_safe(plan, stages, conditions) }
  }

  shift = conditions.shift
  :stuck(first) = attempt_from(shift.first_quarter(), stages, conditions) else return none
  var best = first
  for departure in shift.first_quarter() + 1..shift.end_quarter() {
    :stuck(trip) = attempt_from(departure, stages, conditions) else return none
    if trip.reach() >= best.reach() { best = trip }
  }

  best
}

// A trip gets further if it's through more stages, and then if it has more time left. The time
// until the boat has to be home settles ties between trips that have no way off at all.
fn StuckTrip.reach(self) -> (Int, Int, Int) {
  (@bookings.size, @deadline - @ready, @home_by - @ready)
}

spec fn StuckTrip.is_stuck_from(
  self,
  departure: Int,
  stages: [Stage],
  conditions: Conditions,
) -> Bool {
  @bookings.size < stages.size
    and every i, booking in @bookings { is_sound(booking, stages[i], conditions) }
    and (@bookings.is_empty() or @bookings[0].start() == departure)
    and have_a_way_off(@bookings, stages, conditions)
    and @ends_with_the_way_off(stages, conditions)
}

fn stuck_trip(
  departure: Int,
  aboard_from: Int,
  home_by: Int,
  stages: [Stage],
  conditions: Conditions,
) -> StuckTrip {
  proved require is_trip(stages)
    and conditions.shift.first_quarter() <= departure
    and aboard_from >= 0
  proved require home_by == deadline_for(departure, conditions)
  claim if plan_from(departure, stages, conditions) is none {
    result.is_stuck_from(departure, stages, conditions)
  }

  bookings = book_all(stages, conditions, departure, aboard_from, home_by)
  prove if bookings.size == stages.size { is_safe(Plan { bookings }, stages, conditions) }
  ready = bookings.last()?.end() else departure
  deadline = if is_aboard_for(bookings.size, stages) {
    allowed_until(:leaving, bookings[1].end(), home_by, conditions)
  } else {
    home_by
  }

  StuckTrip { departure, bookings, ready, deadline, home_by }
}
