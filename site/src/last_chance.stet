// How long a crew could stay on the turbine, if its work overran.
import ./plan { Day, Plan, Stage, is_trip }
import ./schedule { allowed_until, deadline_for }

// The latest time at which the plan's crew, having stayed aboard, could start leaving and get home.
pub fn last_chance(plan: Plan, stages: [Stage], day: Day) -> Int {
  require is_trip(stages)

  (leaving, passage) = (stages[stages.size - 2].length, stages[stages.size - 1].length)
  off_by = deadline_for(plan.departure(), day) - passage
  allowed_until(:leaving, plan.aboard(), off_by, day) - leaving
}
