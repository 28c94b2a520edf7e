import ./clock { time_of }
import ./helpers { conditions_of, job_with, setup_for }
import ./job { Hands, Job }

// Each job is an hour from harbor, and a quarter of an hour from the others.
fn times_for(jobs: [Job], setup: Setup) -> List<Text> {
  var steps = 0
  errands = jobs.map(job => Errand(job, setup))
  found = timetable_from(24, setup.shift.end_quarter(), errands, setup, :soonest, edit steps)
    else return []
  found.visits.map(visit => "{time_of(visit.climb)}-{time_of(visit.leave)}") + [time_of(found.home)]
}

fn with_crew(marks: Str, hands: Hands, mechanics: Int) -> Setup {
  var setup = setup_for(conditions_of(marks))
  setup.crew.hands = hands
  setup.crew.holders.mechanical = mechanics
  setup
}

const two_jobs = [job_with(1, :inside, 4), job_with(2, :inside, 4)]

test "two teams are only out together if there are the hands and the skills for both" {
  in_turn: List<Text> = ["07:00-08:30", "09:15-10:45", "12:15"]
  expect times_for(two_jobs, with_crew(".......", 3, 2)) == in_turn
  expect times_for(two_jobs, with_crew(".......", 4, 1)) == in_turn
  expect times_for(two_jobs, with_crew(".......", 4, 2)) == ["07:00-08:30", "07:45-09:15", "10:45"]
}

test "a short job is done while a long one goes on" {
  jobs = [job_with(1, :inside, 2), job_with(2, :inside, 12)]
  expect times_for(jobs, with_crew(".......", 4, 2)) == ["07:45-08:45", "07:00-10:30", "12:00"]
}

test "a team isn't put aboard if it couldn't be fetched before the way off closes" {
  expect times_for(two_jobs, with_crew("...c....", 4, 2)) == ["07:00-08:30", "09:30-11:00", "12:30"]
  expect times_for(two_jobs, with_crew("...ccccc", 4, 2)).is_empty()
}

test "a hop grows with the difference in miles and with the miles across" {
  var setup = with_crew(".........", 2, 1)
  setup.miles_across = 6
  jobs = [job_with(1, :inside, 4), Job { ..job_with(2, :inside, 4), miles: 25 }]

  // Eleven miles at 20 knots is 33 minutes, which is rounded up to 45.
  expect times_for(jobs, setup) == ["07:00-08:30", "09:45-11:15", "13:00"]
}
