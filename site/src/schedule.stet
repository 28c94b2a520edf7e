// Slides a trip's stages along the forecast. The crew's stay has to fit into one spell of weather
// that it could leave in, so those are tried in turn. In each, every stage is booked as early as it
// can be, which leaves the most room for the rest, so if that fails then nothing else would work.
import ./limits { Activity }
import ./plan { Booking, Conditions, Plan, Stage, is_aboard_for, is_safe, is_sound, is_trip }

// Books a stage so that it ends as early as it can, starting no sooner than `ready`.
pub fn book(stage: Stage, conditions: Conditions, ready: Int, deadline: Int) -> Booking? {
  claim if result is some(booking) {
    is_sound(booking, stage, conditions) and ready <= booking.start() and booking.end() <= deadline
  }

  claim every other: Booking {
    if is_sound(other, stage, conditions) and ready <= other.start() and other.end() <= deadline {
      result is some(booking) and booking.end() <= other.end()
    }
  }

  // Only bad weather holds a stage back.
  claim if result is some(booking) and booking.start() != ready {
    any quarter in ready..deadline { not conditions.allows(stage.activity, quarter) }
  }

  var quarters = List<Int>()
  for quarter in ready..deadline {
    // No other booking is ever ahead of this one.
    invariant quarters.size < stage.length
    invariant every other: Booking {
      if is_sound(other, stage, conditions) and ready <= other.start() {
        quarter <= other.quarters[quarters.size]
      }
    }

    if conditions.allows(stage.activity, quarter) {
      quarters.push(quarter)
      if quarters.size == stage.length { return Booking { quarters } }
    } else if not stage.can_pause {
      // A booking that had begun by now would have to run through this bad quarter.
      prove every other: Booking {
        if is_sound(other, stage, conditions) and ready <= other.start() <= quarter {
          other.quarters[quarter - other.start()] == quarter
        }
      }

      quarters.clear()
    }
  }

  none
}

// The first quarter from `start` on that's over the activity's limits, or `end` if that's sooner.
pub fn allowed_until(activity: Activity, start: Int, end: Int, conditions: Conditions) -> Int {
  claim result <= end
  claim every quarter in start..result { conditions.allows(activity, quarter) }
  claim result == end or (start <= result and not conditions.allows(activity, result))

  for quarter in start..end {
    if not conditions.allows(activity, quarter) { return quarter }
  }

  end
}

// When a boat that sails at `departure` has to be home: the end of the shift, or sooner if the
// weather goes over its sailing limits.
pub fn deadline_for(departure: Int, conditions: Conditions) -> Int {
  claim result <= conditions.shift.end_quarter()
  claim every quarter in departure..result { conditions.allows(:sailing, quarter) }
  claim result == conditions.shift.end_quarter()
    or (departure <= result and not conditions.allows(:sailing, result))

  allowed_until(:sailing, departure, conditions.shift.end_quarter(), conditions)
}

// The next time after `start` that a crew could leave again, when it couldn't just before.
pub fn next_way_off(start: Int, deadline: Int, conditions: Conditions) -> Int {
  proved require start < deadline
  claim start < result <= deadline
  claim every quarter in start..result {
    if conditions.allows(:leaving, quarter) {
      every earlier in start..quarter { conditions.allows(:leaving, earlier) }
    }
  }

  for quarter in allowed_until(:leaving, start, deadline, conditions)..deadline {
    if conditions.allows(:leaving, quarter) { return quarter }
  }

  deadline
}

// Books the stages in order, for a crew that waits in the boat so as not to be aboard before
// `aboard_from`. It stops at the first stage that can't be done before the deadline, or while the
// crew still has a way off.
pub fn book_all(
  stages: [Stage],
  conditions: Conditions,
  departure: Int,
  aboard_from: Int,
  deadline: Int,
) -> List<Booking> {
  proved require is_trip(stages) and aboard_from >= 0
  claim result.size <= stages.size
  claim every i, booking in result {
    is_sound(booking, stages[i], conditions)
      and departure <= booking.start()
      and booking.end() <= deadline
  }

  claim every i in 0..result.size {
    every j in i + 1..result.size { result[i].end() <= result[j].start() }
  }

  claim every i, booking in result {
    if is_aboard_for(i, stages) {
      every quarter in result[1].end()..booking.end() { conditions.allows(:leaving, quarter) }
    }
  }

  // No safe plan that's aboard this late is home sooner. If one has a way off from `aboard_from`
  // on, then this gets home too.
  claim every other: Plan {
    if is_safe(other, stages, conditions)
        and departure <= other.departure()
        and aboard_from <= other.aboard()
        and other.home() <= deadline {
      if result.size == stages.size {
        result[result.size - 1].end() <= other.home()
      } else {
        any quarter in aboard_from..other.aboard() { not conditions.allows(:leaving, quarter) }
      }
    }
  }

  claim if result.size > 0 and result[0].start() != departure {
    any quarter in departure..deadline { not conditions.allows(stages[0].activity, quarter) }
  }

  var bookings = List<Booking>(), ready = departure, off_by = deadline
  for at, stage in stages {
    invariant bookings.size == at and off_by <= deadline
    invariant ready == (bookings.last()?.end() else departure) and departure <= ready
    invariant if at >= 2 {
      aboard_from <= bookings[1].end() <= off_by
        and every quarter in bookings[1].end()..off_by { conditions.allows(:leaving, quarter) }
        and (off_by == deadline or not conditions.allows(:leaving, off_by))
    }

    // No safe plan is ready for the next stage any sooner.
    invariant every other: Plan {
      if is_safe(other, stages, conditions)
          and departure <= other.departure()
          and aboard_from <= other.aboard() {
        ready <= (if at < stages.size { other.bookings[at].start() } else { other.home() })
      }
    }

    if at == 1 { ready = max(ready, aboard_from - stage.length) }
    booking = book(
      stage,
      conditions,
      ready,
      if is_aboard_for(at, stages) { off_by } else { deadline },
    ) else break
    ready = booking.end()
    if at == 1 {
      off_by = allowed_until(:leaving, ready, deadline, conditions)
    }

    bookings.push(booking)
  }

  bookings
}

// The plan that gets home soonest, for a boat that sails at `departure`.
pub fn plan_from(departure: Int, stages: [Stage], conditions: Conditions) -> Plan? {
  require is_trip(stages)
  claim if result is some(plan) {
    is_safe(plan, stages, conditions) and plan.departure() == departure
  }

  claim every other: Plan {
    if is_safe(other, stages, conditions) and other.departure() == departure {
      result is some(plan) and plan.home() <= other.home()
    }
  }

  if departure < conditions.shift.first_quarter() { return none }
  deadline = deadline_for(departure, conditions)
  var aboard_from = departure
  while aboard_from < deadline {
    // No safe plan is aboard any sooner.
    invariant every other: Plan {
      if is_safe(other, stages, conditions) and other.departure() == departure {
        aboard_from <= other.aboard()
      }
    }

    bookings = book_all(stages, conditions, departure, aboard_from, deadline)
    if bookings.size == stages.size { return Plan { bookings } }
    aboard_from = next_way_off(aboard_from, deadline, conditions)
  }

  none
}

// A plan for each quarter hour at which the boat could sail, from the earliest to the latest.
pub fn all_plans(stages: [Stage], conditions: Conditions) -> List<Plan> {
  require is_trip(stages)
  claim every plan in result { is_safe(plan, stages, conditions) }
  claim every plan in result { plan_from(plan.departure(), stages, conditions) == plan }
  claim if result.is_empty() {
    every other: Plan { not is_safe(other, stages, conditions) }
  }

  claim every other: Plan {
    if is_safe(other, stages, conditions) {
      any plan in result {
        plan.departure() == other.departure() and plan.home() <= other.home()
      }
    }
  }

  var plans = List<Plan>()
  for departure in conditions.shift.first_quarter()..conditions.shift.end_quarter() {
    invariant every other: Plan {
      if is_safe(other, stages, conditions) and other.departure() < departure {
        any plan in plans {
          plan.departure() == other.departure() and plan.home() <= other.home()
        }
      }
    }

    if plan_from(departure, stages, conditions) is some(plan) { plans.push(plan) }
  }

  plans
}
