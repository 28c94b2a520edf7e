// Slides a trip's stages along the forecast. Each stage is booked as early as it can be, which
// leaves the most room for the rest, so if that fails then nothing else would have worked.
import ./plan { Booking, Day, Plan, Stage, begins_by_sailing, is_safe, is_sound }

// Books a stage so that it ends as early as it can, starting no sooner than `ready`.
fn book(stage: Stage, day: Day, ready: Int, deadline: Int) -> Booking? {
  claim if result is some(booking) {
    is_sound(booking, stage, day) and ready <= booking.start() and booking.end() <= deadline
  }

  claim every other: Booking {
    if is_sound(other, stage, day) and ready <= other.start() and other.end() <= deadline {
      result is some(booking) and booking.end() <= other.end()
    }
  }

  // Only bad weather holds a stage back.
  claim if result is some(booking) and booking.start() != ready {
    any quarter in ready..deadline { not day.allows(stage.activity, quarter) }
  }

  var quarters = List<Int>()
  for quarter in ready..deadline {
    // No other booking is ever ahead of this one.
    invariant quarters.size < stage.length
    invariant every other: Booking {
      if is_sound(other, stage, day) and ready <= other.start() {
        quarter <= other.quarters[quarters.size]
      }
    }

    if day.allows(stage.activity, quarter) {
      quarters.push(quarter)
      if quarters.size == stage.length { return Booking { quarters } }
    } else if not stage.can_pause {
      // A booking that had begun by now would have to run through this bad quarter.
      prove every other: Booking {
        if is_sound(other, stage, day) and ready <= other.start() <= quarter {
          other.quarters[quarter - other.start()] == quarter
        }
      }

      quarters.clear()
    }
  }

  none
}

// When a boat that sails at `departure` has to be home: the end of the shift, or sooner if the
// weather goes over its sailing limits.
pub fn deadline_for(departure: Int, day: Day) -> Int {
  claim result <= day.shift.end_quarter()
  claim every quarter in departure..result { day.allows(:sailing, quarter) }
  claim result == day.shift.end_quarter()
    or (departure <= result and not day.allows(:sailing, result))

  for quarter in departure..day.shift.end_quarter() {
    if not day.allows(:sailing, quarter) { return quarter }
  }

  day.shift.end_quarter()
}

// Books the stages in order, and stops at the first that can't be done before the deadline.
pub fn book_all(stages: [Stage], day: Day, departure: Int, deadline: Int) -> List<Booking> {
  claim result.size <= stages.size
  claim every i, booking in result {
    is_sound(booking, stages[i], day) and departure <= booking.start() and booking.end() <= deadline
  }

  claim every i in 0..result.size {
    every j in i + 1..result.size { result[i].end() <= result[j].start() }
  }

  claim every other: Plan {
    if is_safe(other, stages, day) and departure <= other.departure() and other.home() <= deadline {
      result.size == stages.size and result[result.size - 1].end() <= other.home()
    }
  }

  claim if result.size > 0 and result[0].start() != departure {
    any quarter in departure..deadline { not day.allows(stages[0].activity, quarter) }
  }

  var bookings = List<Booking>(), ready = departure
  for at, stage in stages {
    // No safe plan is ready for the next stage any sooner.
    invariant bookings.size == at
    invariant every other: Plan {
      if is_safe(other, stages, day) and departure <= other.departure() and at < stages.size {
        ready <= other.bookings[at].start()
      }
    }

    booking = book(stage, day, ready, deadline) else break
    ready = booking.end()
    bookings.push(booking)
  }

  bookings
}

// The plan that gets home soonest, for a boat that's ready to sail at `departure`.
pub fn plan_from(departure: Int, stages: [Stage], day: Day) -> Plan? {
  claim if result is some(plan) { is_safe(plan, stages, day) }
  claim if result is some(plan) and begins_by_sailing(stages) { plan.departure() == departure }
  claim every other: Plan {
    if is_safe(other, stages, day) and other.departure() == departure {
      result is some(plan) and plan.home() <= other.home()
    }
  }

  if departure < day.shift.first_quarter() or stages.is_empty() { return none }
  bookings = book_all(stages, day, departure, deadline_for(departure, day))
  if bookings.size == stages.size { Plan { bookings } } else { none }
}

// A plan for each quarter hour at which the boat could sail, from the earliest to the latest.
pub fn all_plans(stages: [Stage], day: Day) -> List<Plan> {
  claim every plan in result { is_safe(plan, stages, day) }
  claim every plan in result {
    if begins_by_sailing(stages) { plan_from(plan.departure(), stages, day) == plan }
  }

  claim if result.is_empty() {
    every other: Plan { not is_safe(other, stages, day) }
  }

  claim every other: Plan {
    if is_safe(other, stages, day) and begins_by_sailing(stages) {
      any plan in result {
        plan.departure() == other.departure() and plan.home() <= other.home()
      }
    }
  }

  var plans = List<Plan>()
  for departure in day.shift.first_quarter()..day.shift.end_quarter() {
    invariant if plans.is_empty() {
      every other: Plan {
        if is_safe(other, stages, day) { departure <= other.departure() }
      }
    }

    invariant every other: Plan {
      if is_safe(other, stages, day)
          and begins_by_sailing(stages)
          and other.departure() < departure {
        any plan in plans {
          plan.departure() == other.departure() and plan.home() <= other.home()
        }
      }
    }

    if plan_from(departure, stages, day) is some(plan) { plans.push(plan) }
  }

  plans
}
