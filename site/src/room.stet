// A crew that has to wait anyway can choose when to do its waiting. This moves a plan's stages into
// the calmer hours, without keeping the boat out any longer.
import ./limits { Activity, Limits }
import ./pinch { Share, is_under, keeps_under, tightest }
import ./plan { Day, Plan, Stage, is_safe, is_trip }
import ./schedule { plan_from }
import ./weather { Limit, Tenths, WindLimit }

// `plan` stays at least as far inside its limits as `other` does.
pub spec fn is_as_roomy(plan: Plan, other: Plan, stages: [Stage], day: Day) -> Bool {
  every share: Share {
    if keeps_under(share, other, stages, day) { keeps_under(share, plan, stages, day) }
  }
}

// The most that's still under `share` of the limit. Nothing is under nothing, so that gives 0.
fn most_under(share: Share, limit: WindLimit) -> Tenths {
  claim 0 <= result <= limit

  Tenths.units(max(0, share * limit.units - 1) / 1000)
}

fn limit_under(share: Share, limit: Limit) -> Limit {
  Limit { wind: most_under(share, limit.wind), waves: most_under(share, limit.waves) }
}

// The same day, for a boat that has to stay under `share` of each limit.
fn day_under(share: Share, day: Day) -> Day {
  claim result.shift == day.shift
  claim every activity: Activity {
    every quarter in 0..96 {
      (if result.allows(activity, quarter) { day.allows(activity, quarter) })
        and is_under(share, activity, quarter, day)
          == (result.allows(activity, quarter) and leaves_room(share, day.limits.of(activity)))
    }
  }

  limits = Limits {
    sailing: limit_under(share, day.limits.sailing),
    climbing: limit_under(share, day.limits.climbing),
    lifting: limit_under(share, day.limits.lifting),
    inside: limit_under(share, day.limits.inside),
    outside: limit_under(share, day.limits.outside),
    leaving: limit_under(share, day.limits.leaving),
  }

  Day { ..day, limits }
}

spec fn leaves_room(share: Share, limit: Limit) -> Bool {
  share > 0 and limit.wind > 0 and limit.waves > 0
}

// The plan that gets home soonest, of those that sail at `departure` and keep under `share`.
fn plan_under(share: Share, departure: Int, stages: [Stage], day: Day) -> Plan? {
  proved require is_trip(stages)
  claim if result is some(plan) { is_safe(plan, stages, day) and plan.departure() == departure }
  claim every other: Plan {
    if is_safe(other, stages, day)
        and other.departure() == departure
        and keeps_under(share, other, stages, day) {
      result is some(plan) and plan.home() <= other.home() and keeps_under(share, plan, stages, day)
    }
  }

  plan_from(departure, stages, day_under(share, day))
}

// The plan with the most room, of those that sail with `plan` and are home no later.
pub fn roomiest(plan: Plan, stages: [Stage], day: Day) -> Plan {
  proved require is_trip(stages) and is_safe(plan, stages, day)
  claim never panics
  claim terminates
  claim is_safe(result, stages, day)
  claim result.departure() == plan.departure() and result.home() <= plan.home()
  claim every other: Plan {
    if is_safe(other, stages, day)
        and other.departure() == plan.departure()
        and other.home() <= plan.home() {
      is_as_roomy(result, other, stages, day)
    }
  }

  // Each round rules out the closest call so far, and plans the trip again.
  var best = copy plan, strain: Share = tightest(plan, stages, day).strain()
  loop {
    invariant is_safe(best, stages, day)
    invariant best.departure() == plan.departure() and best.home() <= plan.home()
    invariant every share: Share { (strain < share) == keeps_under(share, best, stages, day) }

    next = plan_under(strain, plan.departure(), stages, day) else return best
    next_strain = tightest(next, stages, day).strain()
    if next.home() > plan.home() or next_strain >= strain { return best }
    best = next
    strain = next_strain
  }
}

// The plan that's shown for a sailing time.
pub fn plan_at(departure: Int, stages: [Stage], day: Day) -> Plan? {
  require is_trip(stages)
  claim if result is some(plan) { is_safe(plan, stages, day) and plan.departure() == departure }
  claim every other: Plan {
    if is_safe(other, stages, day) and other.departure() == departure {
      result is some(plan) and is_as_good(plan, other, stages, day)
    }
  }

  roomiest(try plan_from(departure, stages, day), stages, day)
}

// `plan` has less time at sea than `other`, or the same time and at least as much room.
pub spec fn is_as_good(plan: Plan, other: Plan, stages: [Stage], day: Day) -> Bool {
  (ours, theirs) = (plan.home() - plan.departure(), other.home() - other.departure())
  ours < theirs or (ours == theirs and is_as_roomy(plan, other, stages, day))
}
