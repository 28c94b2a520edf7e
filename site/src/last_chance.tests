import ./clock { time_of }
import ./helpers { conditions_of, job_with, setup_for }
import ./room { plan_at }

// The crew sails at 06:00, and plans to start leaving at 08:00. The passage takes an hour.
fn last_chance_in(marks: Str) -> Text {
  (job, setup) = (job_with(1, :inside, 2), setup_for(conditions_of(marks)))
  plan = plan_at(24, setup.trip(job), setup.conditions()) else panic("it fits")
  time_of(last_chance(plan, job, setup))
}

test last_chance_in {
  "........" => "12:30"  // The shift ends at 14:00.
  "....cccc" => "09:30"  // The crew has to be off by 10:00, and can sail home in the chop.
  "....c..." => "09:30"  // It can't stay aboard until the sea goes down again.
  "....X..." => "08:30"  // The boat has to be home by 10:00.
  "...cX..." => "08:30"  // Both fall at once.
  "....w..." => "12:30"  // Wind that only stops some work doesn't stop leaving.
}
