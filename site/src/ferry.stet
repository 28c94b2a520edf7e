// Voyages for jobs that have been chosen.
import ./departures { any_timetable, shortest_timetable }
import ./errand { Errand, book_work }
import ./job { Job, passage_length, transfer_length }
import ./plan { Booking, Length, Plan }
import ./schedule { deadline_for }
import ./setup { Setup }
import ./timetable { Timetable, Visit, timetable_from }
import ./voyage { Team, Voyage }

fn unbroken(start: Int, length: Length) -> Booking {
  Booking { quarters: List.filled_by(length, i => start + i) }
}

// The team does its work as early as it can, and then waits to be fetched.
fn plan_for(job: Job, visit: Visit, departure: Int, home: Int, setup: Setup) -> Plan {
  passage = passage_length(job.miles, setup.boat.knots)
  work = book_work(job.work, setup.day(), visit.climb + transfer_length, visit.leave)
    else panic("a visit has time for its work")
  var bookings: List<Booking> = [
    unbroken(departure, passage),
    unbroken(visit.climb, transfer_length),
  ]
  bookings.extend(work)
  bookings.push(unbroken(visit.leave, transfer_length))
  bookings.push(unbroken(home - passage, passage))
  Plan { bookings }
}

pub fn voyage_by(timetable: Timetable, jobs: [Job], setup: Setup) -> Voyage {
  var teams = List<Team>()
  for i, job in jobs {
    plan = plan_for(job, timetable.visits[i], timetable.departure, timetable.home, setup)
    teams.push(Team { job, plan })
  }

  Voyage { teams }
}

fn errands_for(jobs: [Job], setup: Setup) -> List<Errand> { jobs.map(job => Errand(job, setup)) }

pub fn any_voyage(jobs: [Job], setup: Setup) -> Voyage? {
  var steps = 0
  voyage_by(try any_timetable(errands_for(jobs, setup), setup, edit steps), jobs, setup)
}

// A voyage that sails at `departure`.
pub fn voyage_from(departure: Int, jobs: [Job], setup: Setup) -> Voyage? {
  if departure < setup.shift.first_quarter() { return none }
  var steps = 0
  (home_by, errands) = (deadline_for(departure, setup.day()), errands_for(jobs, setup))
  timetable = try timetable_from(departure, home_by, errands, setup, :any_at_all, edit steps)
  voyage_by(timetable, jobs, setup)
}

// The voyage with the least time at sea, if that's less than `to_beat`.
pub fn shortest_voyage(jobs: [Job], to_beat: Int, setup: Setup) -> Voyage? {
  var steps = 0
  timetable = try shortest_timetable(errands_for(jobs, setup), to_beat, setup, edit steps)
  voyage_by(timetable, jobs, setup)
}
