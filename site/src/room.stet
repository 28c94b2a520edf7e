// A crew that has to wait anyway can choose when to do its waiting. This moves a plan's stages into
// the calmer hours, without keeping the boat out any longer.
import ./limits { Activity, Limits }
import ./pinch { Share, is_under, keeps_under, tightest }
import ./plan { Conditions, Plan, Stage, is_safe, is_trip }
import ./schedule { plan_from }
import ./weather { Limit, Tenths, WindLimit }

// `plan` stays at least as far inside its limits as `other` does.
pub spec fn is_as_roomy(plan: Plan, other: Plan, stages: [Stage], conditions: Conditions) -> Bool {
  every share: Share {
    if keeps_under(share, other, stages, conditions) {
      keeps_under(share, plan, stages, conditions)
    }
  }
}

// The most that's still under `share` of the limit. Nothing is under nothing, so that gives 0.
fn most_under(share: Share, limit: WindLimit) -> Tenths {
  claim 0 <= result <= limit

  Tenths.units(max(0, share * limit.units - 1) / 1000)
}

fn limit_under(share: Share, limit: Limit) -> Limit {
  Limit { wind: most_under(share, limit.wind), waves: most_under(share, limit.waves) }
}

// The same conditions, for a boat that has to stay under `share` of each limit.
fn conditions_under(share: Share, conditions: Conditions) -> Conditions {
  claim result.shift == conditions.shift
  claim every activity: Activity {
    every quarter in 0..96 {
      (if result.allows(activity, quarter) { conditions.allows(activity, quarter) })
        and is_under(share, activity, quarter, conditions)
          == (result.allows(activity, quarter)
            and leaves_room(share, conditions.limits.of(activity)))
    }
  }

  limits = Limits {
    sailing: limit_under(share, conditions.limits.sailing),
    climbing: limit_under(share, conditions.limits.climbing),
    lifting: limit_under(share, conditions.limits.lifting),
    inside: limit_under(share, conditions.limits.inside),
    outside: limit_under(share, conditions.limits.outside),
    leaving: limit_under(share, conditions.limits.leaving),
  }

  Conditions { ..conditions, limits }
}

spec fn leaves_room(share: Share, limit: Limit) -> Bool {
  share > 0 and limit.wind > 0 and limit.waves > 0
}

// The plan that gets home soonest, of those that sail at `departure` and keep under `share`.
fn plan_under(share: Share, departure: Int, stages: [Stage], conditions: Conditions) -> Plan? {
  proved require is_trip(stages)
  claim if result is some(plan) {
    is_safe(plan, stages, conditions) and plan.departure() == departure
  }

  claim every other: Plan {
    if is_safe(other, stages, conditions)
        and other.departure() == departure
        and keeps_under(share, other, stages, conditions) {
      result is some(plan)
        and plan.home() <= other.home()
        and keeps_under(share, plan, stages, conditions)
    }
  }

  plan_from(departure, stages, conditions_under(share, conditions))
}

// The plan with the most room, of those that sail with `plan` and are home no later.
pub fn roomiest(plan: Plan, stages: [Stage], conditions: Conditions) -> Plan {
  proved require is_trip(stages) and is_safe(plan, stages, conditions)
  claim never panics
  claim terminates
  claim is_safe(result, stages, conditions)
  claim result.departure() == plan.departure() and result.home() <= plan.home()
  claim every other: Plan {
    if is_safe(other, stages, conditions)
        and other.departure() == plan.departure()
        and other.home() <= plan.home() {
      is_as_roomy(result, other, stages, conditions)
    }
  }

  // Each round rules out the closest call so far, and plans the trip again.
  var best = copy plan, strain: Share = tightest(plan, stages, conditions).strain()
  loop {
    invariant is_safe(best, stages, conditions)
    invariant best.departure() == plan.departure() and best.home() <= plan.home()
    invariant every share: Share {
      (strain < share) == keeps_under(share, best, stages, conditions)
    }

    next = plan_under(strain, plan.departure(), stages, conditions) else return best
    next_strain = tightest(next, stages, conditions).strain()
    if next.home() > plan.home() or next_strain >= strain { return best }
    best = next
    strain = next_strain
  }
}

// The plan that's shown for a sailing time.
pub fn plan_at(departure: Int, stages: [Stage], conditions: Conditions) -> Plan? {
  require is_trip(stages)
  claim if result is some(plan) {
    is_safe(plan, stages, conditions) and plan.departure() == departure
  }

  claim every other: Plan {
    if is_safe(other, stages, conditions) and other.departure() == departure {
      result is some(plan) and is_as_good(plan, other, stages, conditions)
    }
  }

  roomiest(try plan_from(departure, stages, conditions), stages, conditions)
}

// `plan` has less time at sea than `other`, or the same time and at least as much room.
pub spec fn is_as_good(plan: Plan, other: Plan, stages: [Stage], conditions: Conditions) -> Bool {
  (ours, theirs) = (plan.home() - plan.departure(), other.home() - other.departure())
  ours < theirs or (ours == theirs and is_as_roomy(plan, other, stages, conditions))
}
