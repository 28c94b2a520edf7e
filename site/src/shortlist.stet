// The backlog, narrowed to the jobs that fit and ranked by the energy that they save.
import ./job { Days, Job }
import ./pinch { tightest }
import ./plan { Conditions, Plan, Stage, is_safe, is_trip }
import ./room { is_as_good, plan_at, roomiest }
import ./schedule { all_plans }
import ./setup { Setup, is_possible }

pub data Choice { job: Job, plan: Plan, kwh_saved: Int }

// No safe plan has less time at sea, and none that ties stays further inside its limits.
pub spec fn is_best(plan: Plan, stages: [Stage], conditions: Conditions) -> Bool {
  every other: Plan {
    if is_safe(other, stages, conditions) { is_as_good(plan, other, stages, conditions) }
  }
}

// The roomiest plan for each sailing time that gives the least time at sea.
fn shortest_plans(stages: [Stage], conditions: Conditions) -> List<Plan> {
  proved require is_trip(stages)
  claim every plan in result {
    is_safe(plan, stages, conditions) and plan_at(plan.departure(), stages, conditions) == plan
  }

  claim every plan in result { plan.time_at_sea() == result[0].time_at_sea() }
  claim every other: Plan {
    if is_safe(other, stages, conditions) {
      any plan in result { is_as_good(plan, other, stages, conditions) }
    }
  }

  plans = all_plans(stages, conditions)
  least = plans.map(plan => plan.time_at_sea()).min() else return []
  shortest = plans.filter(plan => plan.time_at_sea() == least)

  // Any safe plan is longer than these, or is no shorter than the one that sails with it.
  prove shortest.size > 0 and every other: Plan {
    if is_safe(other, stages, conditions) {
      least < other.home() - other.departure() or any plan in shortest {
        plan.departure() == other.departure() and plan.home() == other.home()
      }
    }
  }

  roomy = shortest.map(plan => roomiest(plan, stages, conditions))
  prove every i, plan in shortest {
    roomy[i].departure() == plan.departure()
      and roomy[i].home() <= plan.home()
      and every other: Plan {
        if is_safe(other, stages, conditions)
            and plan.departure() == other.departure()
            and plan.home() == other.home() {
          is_as_good(roomy[i], other, stages, conditions)
        }
      }
  }

  roomy
}

// Of the best plans, this is the first to sail.
fn best_plan(stages: [Stage], conditions: Conditions) -> Plan? {
  proved require is_trip(stages)
  claim if result is some(plan) {
    is_safe(plan, stages, conditions) and is_best(plan, stages, conditions)
  }

  claim if result is some(plan) { plan_at(plan.departure(), stages, conditions) == plan }
  claim if result is none {
    every other: Plan { not is_safe(other, stages, conditions) }
  }

  shortest_plans(stages, conditions).min_by(plan => tightest(plan, stages, conditions).strain())
}

fn choice_for(job: Job, setup: Setup) -> Choice? {
  claim (result is not none) == is_possible(job, setup)
  claim if result is some(choice) {
    choice.job == job
      and choice.kwh_saved == job.kwh_saved(setup.days_to_next)
      and choice.kwh_saved == job.worth(setup.days_to_next)
      and is_safe(choice.plan, setup.trip(job), setup.conditions())
      and is_best(choice.plan, setup.trip(job), setup.conditions())
      and plan_at(choice.plan.departure(), setup.trip(job), setup.conditions()) == choice.plan
  }

  if not setup.crew.can_do(job) { return none }
  plan = try best_plan(setup.trip(job), setup.conditions())
  Choice { job, plan, kwh_saved: job.kwh_saved(setup.days_to_next) }
}

// Which of two jobs comes first. The weather has no say in it.
pub spec fn outranks(job: Job, other: Job, backlog: [Job], days: Days) -> Bool {
  job.kwh_saved(days) > other.kwh_saved(days)
    or (job.kwh_saved(days) == other.kwh_saved(days) and appears_before(backlog, job, other))
}

pub fn shortlist(backlog: [Job], setup: Setup) -> List<Choice> {
  // A job is listed if it's possible, and not otherwise.
  claim every job in backlog {
    if is_possible(job, setup) {
      any choice in result { choice.job == job }
    }
  }

  claim every choice in result { backlog.has(choice.job) and is_possible(choice.job, setup) }
  claim every choice in result {
    is_safe(choice.plan, setup.trip(choice.job), setup.conditions())
  }

  claim every choice in result {
    is_best(choice.plan, setup.trip(choice.job), setup.conditions())
  }

  claim every choice in result {
    plan_at(choice.plan.departure(), setup.trip(choice.job), setup.conditions()) == choice.plan
  }

  // None is listed twice.
  claim if backlog.all_distinct(job => job.id) { result.all_distinct(choice => choice.job.id) }

  // The job that saves the most comes first, and jobs that tie keep the backlog's order.
  claim every choice in result { choice.kwh_saved == choice.job.kwh_saved(setup.days_to_next) }
  claim every choice in result { choice.kwh_saved == choice.job.worth(setup.days_to_next) }
  claim every j in 0..result.size {
    every i in 0..j {
      outranks(result[i].job, result[j].job, backlog, setup.days_to_next)
    }
  }

  var choices = List<Choice>()
  for at, job in backlog {
    invariant every choice in choices {
      any i in 0..at { identical(backlog[i], choice.job) }
    }

    invariant every j in 0..choices.size {
      every i in 0..j { appears_before(backlog, choices[i].job, choices[j].job) }
    }

    if choice_for(job, setup) is some(choice) { choices.push(choice) }
  }

  choices.sort_by(choice => -choice.kwh_saved)
  choices
}
