// How much worse the forecast can get before a job drops off the list.
import ./job { Job }
import ./plan { is_safe }
import ./schedule { all_plans, plan_from }
import ./setup { Setup, can_sail_at, is_possible, possible_in_calmer_weather }
import ./weather { Worsening, max_worsening, worsening_never_calms }

pub fn fits(job: Job, setup: Setup) -> Bool {
  claim result == is_possible(job, setup)

  setup.crew.can_do(job) and not all_plans(setup.trip(job), setup.conditions()).is_empty()
}

// The furthest that the slider can go with the job still listed, or none if it isn't listed at all.
pub fn margin(job: Job, setup: Setup) -> Worsening? {
  claim every percent: Worsening {
    is_possible(job, setup.worsened(percent)) == (result is some(most) and percent <= most)
  }

  // A job that has dropped off never comes back, so the range can be halved.
  var holds = -1, breaks = max_worsening + 1
  while breaks - holds > 1 {
    invariant -1 <= holds < breaks <= max_worsening + 1
    invariant every percent: Worsening {
      (if percent <= holds { is_possible(job, setup.worsened(percent)) })
        and (if percent >= breaks { not is_possible(job, setup.worsened(percent)) })
    }

    middle: Worsening = (holds + breaks) / 2

    // If the job fits at the middle, it fits at all that's below.
    prove every less: Worsening {
      if less <= middle and is_possible(job, setup.worsened(middle)) {
        is_possible(job, setup.worsened(less))
      }
    } by {
      never_comes_back(job, setup, less, middle)
    }

    // If it doesn't, it fits at nothing above.
    prove every more: Worsening {
      if middle <= more and is_possible(job, setup.worsened(more)) {
        is_possible(job, setup.worsened(middle))
      }
    } by {
      // It's the same fact as above, read the other way.
      never_comes_back(job, setup, middle, more)
    }

    if fits(job, setup.worsened(middle)) { holds = middle } else { breaks = middle }
  }

  Worsening.of(holds)
}

proof fn never_comes_back(job: Job, setup: Setup, less: Worsening, more: Worsening) {
  claim if less <= more and is_possible(job, setup.worsened(more)) {
    is_possible(job, setup.worsened(less))
  }

  if less <= more {
    // Less worsening is calmer weather, in which the same plan is safe.
    worsening_never_calms(setup.forecast, less, more)
    possible_in_calmer_weather(job, setup.worsened(less), setup.forecast.worsened(more))
  }
}

// The same for a boat that sails at `departure`. It can be less than the job's margin, which may
// take a longer trip, or one at another time of day.
pub fn sailing_margin(departure: Int, job: Job, setup: Setup) -> Worsening? {
  claim every percent: Worsening {
    can_sail_at(departure, job, setup.worsened(percent))
      == (result is some(most) and percent <= most)
  }

  stages = setup.trip(job)
  for most in reverse 0..=max_worsening {
    invariant every percent: Worsening {
      if percent > most { not can_sail_at(departure, job, setup.worsened(percent)) }
    }

    if plan_from(departure, stages, setup.worsened(most).conditions()) is some(plan) {
      // The same plan is safe in all the calmer weather.
      prove every less: Worsening {
        if less <= most { is_safe(plan, stages, setup.worsened(less).conditions()) }
      } by {
        if less <= most { worsening_never_calms(setup.forecast, less, most) }
      }

      return most
    }
  }

  none
}

// Each job that fits has its own margin under its id, and there's nothing else.
pub spec fn are_margins_of(margins: Map<Int, Worsening>, backlog: [Job], setup: Setup) -> Bool {
  every id, _ in margins {
    any job in backlog { job.id == id }
  }
    and every job in backlog {
      every percent: Worsening {
        is_possible(job, setup.worsened(percent))
          == (margins.get(job.id) is some(most) and percent <= most)
      }
    }
}

pub fn margins_of(backlog: [Job], setup: Setup) -> Map<Int, Worsening> {
  claim if backlog.all_distinct(job => job.id) { are_margins_of(result, backlog, setup) }

  var margins = Map<Int, Worsening>()
  for at, job in backlog {
    invariant if backlog.all_distinct(other => other.id) {
      are_margins_of(margins, backlog[..at], setup)
    }

    if margin(job, setup) is some(percent) { margins[job.id] = percent }
  }

  margins
}

pub table Grade | label: Str | least_margin: Worsening {
  fragile       | "Fragile"  | 0
  fair          | "Fair"     | 10
  sturdy        | "Sturdy"   | 25
}

pub fn grade_of(percent: Worsening) -> Grade {
  if percent >= Grade.sturdy.least_margin { return :sturdy }
  if percent >= Grade.fair.least_margin { :fair } else { :fragile }
}
