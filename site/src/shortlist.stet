// The backlog, narrowed to the jobs that fit and ranked by the energy that they save.
import ./job { Job }
import ./pinch { tightest }
import ./plan { Day, Plan, Stage, begins_by_sailing, is_safe }
import ./schedule { all_plans }
import ./setup { Setup, is_possible }

pub data Choice { job: Job, plan: Plan, kwh_saved: Int }

spec fn is_shortest(plan: Plan, stages: [Stage], day: Day) -> Bool {
  every other: Plan {
    if is_safe(other, stages, day) {
      plan.home() - plan.departure() <= other.home() - other.departure()
    }
  }
}

// The plan with the least time at sea. Of those that tie, it's the one that stays furthest inside
// its limits, and then the earliest.
fn best_plan(stages: [Stage], day: Day) -> Plan? {
  claim if result is some(plan) { is_safe(plan, stages, day) }
  claim if result is none {
    every other: Plan { not is_safe(other, stages, day) }
  }

  claim if result is some(plan) and begins_by_sailing(stages) { is_shortest(plan, stages, day) }

  all_plans(stages, day).min_by(plan => (plan.time_at_sea(), tightest(plan, stages, day).strain()))
}

fn choice_for(job: Job, setup: Setup) -> Choice? {
  claim (result is not none) == is_possible(job, setup)
  claim if result is some(choice) {
    choice.job == job
      and choice.kwh_saved == job.kwh_saved(setup.days_to_next)
      and is_safe(choice.plan, setup.trip(job), setup.day())
      and is_shortest(choice.plan, setup.trip(job), setup.day())
  }

  if not setup.crew.can_do(job) { return none }
  plan = try best_plan(setup.trip(job), setup.day())
  Choice { job, plan, kwh_saved: job.kwh_saved(setup.days_to_next) }
}

pub fn shortlist(backlog: [Job], setup: Setup) -> List<Choice> {
  // A job is listed if it's possible, and not otherwise.
  claim every job in backlog {
    if is_possible(job, setup) {
      any choice in result { choice.job == job }
    }
  }

  claim every choice in result { backlog.has(choice.job) and is_possible(choice.job, setup) }
  claim every choice in result { is_safe(choice.plan, setup.trip(choice.job), setup.day()) }
  claim every choice in result {
    is_shortest(choice.plan, setup.trip(choice.job), setup.day())
  }

  // The job that saves the most comes first.
  claim every choice in result { choice.kwh_saved == choice.job.kwh_saved(setup.days_to_next) }
  claim every i in 1..result.size { result[i - 1].kwh_saved >= result[i].kwh_saved }

  var choices = List<Choice>()
  for job in backlog {
    if choice_for(job, setup) is some(choice) { choices.push(choice) }
  }

  choices.sort_by(choice => -choice.kwh_saved)
  choices
}
