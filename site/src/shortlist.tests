import ./clock { time_of }
import ./helpers { conditions_of, conditions_with_winds, job_with, roped_lift, setup_for }
import ./pinch { Pinch }

fn listed(backlog: [Job], marks: Str) -> List<Int> {
  shortlist(backlog, setup_for(conditions_of(marks))).map(choice => choice.job.id)
}

test "jobs are ranked by what they save, and ties keep the backlog's order" {
  backlog = [
    job_with(1, :inside, 4, percent_lost: 20),
    job_with(2, :inside, 4),
    job_with(3, :inside, 4, percent_lost: 60),
    job_with(4, :inside, 8),
  ]
  expect listed(backlog, "......") == [2, 4, 3, 1]
  expect listed([], "......").is_empty()
}

test "a job is left off for the weather, its length, a skill or too few people" {
  backlog = [
    job_with(1, :lifting, 4),
    job_with(2, :inside, 4),
    job_with(3, :inside, 13),
    Job { ..job_with(4, :inside, 4), skills: [:rigging] },
    Job { ..job_with(5, :inside, 4), hands: 3 },
  ]
  expect listed(backlog, "wwwwww") == [2]
}

test "the boat stays in harbor rather than wait at the turbine" {
  choices = shortlist([job_with(1, :lifting, 4)], setup_for(conditions_of("wwww....")))
  expect choices.map(choice => time_of(choice.plan.departure())) == ["08:30"]
}

test "of two equally short trips, the one with more room under its limits is chosen" {
  // Climbing aboard in the choppy hours is allowed, but uses 1.4 m of a 1.5 m limit.
  setup = setup_for(conditions_of("ccc....."))
  job = job_with(1, :inside, 4)
  plan = shortlist([job], setup)[0].plan
  expect time_of(plan.departure()) == "08:00"
  expect tightest(plan, setup.trip(job), setup.conditions())
    == Pinch { quarter: 42, activity: :leaving, measure: :waves, value: 1, limit: 1.2 }
}

test "a crew that has to wait anyway does its lift in the calmer hour" {
  // The first hour of the wait is right at the limit for lifting.
  plan = shortlist([roped_lift()], setup_for(conditions_with_winds([10, 9, 9])))[0].plan
  expect plan.bookings.map(booking => time_of(booking.start()))
    == ["06:15", "07:15", "07:45", "09:00", "11:00", "11:30", "12:00"]
}
