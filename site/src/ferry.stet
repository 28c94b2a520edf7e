// Voyages for jobs that have been chosen.
import ./call_order { timetable_from }
import ./departures { any_timetable, shortest_timetable }
import ./errand { Errand, book_work, is_fit_to_stay }
import ./job { Job, passage_length, transfer_length }
import ./plan { Booking, Length, Plan, is_safe }
import ./schedule { deadline_for }
import ./setup { Setup }
import ./sums { part_is_no_more }
import ./timetable { Rival, Timetable, Visit, can_be_at_sea, in_use }
import ./voyage { Need, Team, Voyage, can_share_the_boat, is_safe_voyage, max_teams, turbine_key }

// Only the weather and the time could keep these jobs out of one voyage.
pub spec fn go_together(jobs: [Job], setup: Setup) -> Bool {
  1 <= jobs.size <= max_teams
    and every job in jobs { setup.crew.can_do(job) }
    and every i in 0..jobs.size {
      every j in 0..jobs.size { i == j or turbine_key(jobs[i]) != turbine_key(jobs[j]) }
    }
}

pub spec fn are_errands_for(errands: [Errand], jobs: [Job], setup: Setup) -> Bool {
  errands.size == jobs.size and every i, errand in errands { errand.is_for(jobs[i], setup) }
}

fn unbroken(start: Int, length: Length) -> Booking {
  claim result.quarters.size == length
    and every i, quarter in result.quarters { quarter == start + i }

  Booking { quarters: List.filled_by(length, i => start + i) }
}

// The team does its work as early as it can, and then waits to be fetched.
fn plan_for(job: Job, visit: Visit, departure: Int, home: Int, setup: Setup) -> Plan {
  spec each_way = passage_length(job.miles, setup.boat.knots)
  proved require can_be_at_sea(departure, home, setup.conditions())
  proved require departure + each_way <= visit.climb and visit.leave + 2 + each_way <= home
  proved require visit.climb + 2 <= visit.leave
    and is_fit_to_stay(visit.climb, visit.leave, setup.conditions())
  claim is_safe(result, setup.trip(job), setup.conditions())
  claim result.departure() == departure and result.home() == home
  claim result.climbing() == visit.climb
    and result.leaving() == visit.leave
    and result.off() == visit.leave + 2

  passage = passage_length(job.miles, setup.boat.knots)
  work = book_work(setup.trip(job), setup.conditions(), visit.climb + transfer_length, visit.leave)
    else panic("a visit has time for its work")
  var bookings: List<Booking> = [
    unbroken(departure, passage),
    unbroken(visit.climb, transfer_length),
  ]
  bookings.extend(work)
  bookings.push(unbroken(visit.leave, transfer_length))
  bookings.push(unbroken(home - passage, passage))
  Plan { bookings }
}

pub fn voyage_by(timetable: Timetable, jobs: [Job], errands: [Errand], setup: Setup) -> Voyage {
  proved require go_together(jobs, setup) and are_errands_for(errands, jobs, setup)
  proved require timetable.is_safe(errands, setup)
  claim is_safe_voyage(result, setup) and result.is_for(jobs)
  claim result.departure() == timetable.departure and result.home() == timetable.home

  var teams = List<Team>()
  for at, job in jobs {
    invariant teams.size == at and every i, team in teams {
      team.job == jobs[i]
        and is_safe(team.plan, setup.trip(team.job), setup.conditions())
        and team.plan.departure() == timetable.departure
        and team.plan.home() == timetable.home
        and keeps_to(team.plan, timetable.visits[i])
    }

    plan = plan_for(job, timetable.visits[at], timetable.departure, timetable.home, setup)
    teams.push(Team { job, plan })
  }

  prove every need: Need {
    every quarter: Int {
      teams.sum(team => team.takes(need, quarter))
        == in_use(timetable.visits, errands, need, quarter)
    }
  }

  Voyage { teams }
}

spec fn keeps_to(plan: Plan, visit: Visit) -> Bool {
  plan.climbing() == visit.climb and plan.leaving() == visit.leave and plan.off() == visit.leave + 2
}

proof fn take_the_same(
  teams: [Team],
  visits: [Visit],
  errands: [Errand],
  need: Need,
  quarter: Int,
) {
  require teams.size == errands.size and visits.size == errands.size
  require every i, team in teams {
    keeps_to(team.plan, visits[i])
      and team.job.hands == errands[i].hands
      and team.job.skills == errands[i].skills
  }

  claim teams.sum(team => team.takes(need, quarter)) == in_use(visits, errands, need, quarter)
}

// The position of the job's team in the voyage.
spec fn place_of(job: Job, voyage: Voyage) -> Int {
  opaque

  claim 0 <= result < voyage.teams.size
  claim if voyage.does(job) { voyage.teams[result].job == job }

  voyage.teams.find_where(team => team.job == job) else 0
}

spec fn visit_of(plan: Plan) -> Visit { Visit { climb: plan.climbing(), leave: plan.leaving() } }

// The voyage's own times, for just these jobs.
pub spec fn as_rival(voyage: Voyage, jobs: [Job]) -> Rival {
  opaque

  claim result.departure == voyage.departure() and result.home == voyage.home()
  claim result.visits.size == jobs.size and every i, job in jobs {
    result.visits[i] == visit_of(voyage.teams[place_of(job, voyage)].plan)
  }

  visits = jobs.map(job => visit_of(voyage.teams[place_of(job, voyage)].plan))
  Rival { departure: voyage.departure(), visits, home: voyage.home() }
}

proof fn a_safe_plan_is_covered(plan: Plan, job: Job, errand: Errand, setup: Setup) {
  require is_safe(plan, setup.trip(job), setup.conditions()) and errand.is_for(job, setup)
  claim keeps_to(plan, visit_of(plan)) and errand.covers(plan.climbing(), plan.leaving())
  claim visit_of(plan).is_between(plan.departure(), plan.home(), errand)
  claim can_be_at_sea(plan.departure(), plan.home(), setup.conditions())
  claim errand.miles == job.miles and errand.hands == job.hands and errand.skills == job.skills
}

// A safe voyage is still safe with some of its jobs dropped, so the search has to match it.
pub proof fn a_voyage_is_a_rival(voyage: Voyage, jobs: [Job], errands: [Errand], setup: Setup) {
  require is_safe_voyage(voyage, setup) and every job in jobs { voyage.does(job) }
  require go_together(jobs, setup) and are_errands_for(errands, jobs, setup)
  claim as_rival(voyage, jobs).is_safe(errands, setup)

  teams = jobs.map(job => voyage.teams[place_of(job, voyage)])
  visits = as_rival(voyage, jobs).visits
  prove every i, team in teams {
    team.job == jobs[i]
      and keeps_to(team.plan, visits[i])
      and visits[i].is_between(voyage.departure(), voyage.home(), errands[i])
      and errands[i].covers(visits[i].climb, visits[i].leave)
      and errands[i].miles == team.job.miles
      and errands[i].hands == team.job.hands
      and errands[i].skills == team.job.skills
  } by {
    a_safe_plan_is_covered(team.plan, team.job, errands[i], setup)
  }

  prove every i in 0..jobs.size {
    every j in 0..jobs.size {
      if i != j {
        visits[i].is_clear_of(visits[j], setup.hop(errands[i].miles, errands[j].miles))
      }
    }
  } by {
    prove place_of(jobs[i], voyage) != place_of(jobs[j], voyage)
    prove can_share_the_boat(teams[i], teams[j], setup)
  }

  prove every need: Need {
    every quarter: Int {
      in_use(visits, errands, need, quarter) <= need.in_crew(setup.crew)
    }
  } by {
    take_the_same(teams, visits, errands, need, quarter)
    part_is_no_more(teams, voyage.teams, team => team.takes(need, quarter))
  }
}

pub proof fn its_jobs_go_together(voyage: Voyage, jobs: [Job], setup: Setup) {
  require is_safe_voyage(voyage, setup) and voyage.is_for(jobs)
  claim go_together(jobs, setup)
}

fn errands_for(jobs: [Job], setup: Setup) -> List<Errand> {
  claim are_errands_for(result, jobs, setup)

  jobs.map(job => Errand(job, setup))
}

pub fn any_voyage(jobs: [Job], departure: Int?, setup: Setup) -> Voyage? {
  proved require go_together(jobs, setup)
  claim if result is some(voyage) { voyage.answers(jobs, departure, setup) }
  claim every other: Voyage {
    if other.answers(jobs, departure, setup) { result is not none }
  }

  errands = errands_for(jobs, setup)
  prove every other: Voyage {
    if other.answers(jobs, departure, setup) { as_rival(other, jobs).is_safe(errands, setup) }
  } by {
    a_voyage_is_a_rival(other, jobs, errands, setup)
  }

  var steps = 0
  timetable = match departure {
    none => try any_timetable(errands, setup, edit steps)
    some(time) if time < setup.shift.first_quarter() => return none
    some(time) => try timetable_from(
      time,
      deadline_for(time, setup.conditions()),
      errands,
      setup,
      :any_at_all,
      edit steps,
    )
  }

  voyage_by(timetable, jobs, errands, setup)
}

// The voyage with the least time at sea, if that's less than `to_beat`.
pub fn shortest_voyage(jobs: [Job], to_beat: Int, setup: Setup) -> Voyage? {
  proved require go_together(jobs, setup)
  claim if result is some(voyage) {
    voyage.answers(jobs, none, setup) and voyage.time_at_sea() < to_beat
  }

  errands = errands_for(jobs, setup)
  var steps = 0
  voyage_by(try shortest_timetable(errands, to_beat, setup, edit steps), jobs, errands, setup)
}
