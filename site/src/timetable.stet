// Finds when the boat should call at each of a few turbines. It tries the calls in every order, and
// makes each as early as it can be made, which leaves the most room for the rest.
import ./errand { Errand }
import ./job { Crew, transfer_length }
import ./setup { Setup }

// When a team starts to climb, and when it starts leaving.
pub data Visit { climb: Int, leave: Int }

// It has a visit for each errand.
pub data Timetable { departure: Int, visits: List<Visit>, home: Int }

type Phase = in_boat | out | fetched

// A call that has been made has its time here, and any other has the soonest that it could be.
data Progress { phase: Phase, climb: Int, leave: Int, last: Int }

// The search either stops at the first timetable that works, or goes on for the one that's home
// soonest.
pub type Aim = any_at_all | soonest

fn waiting_for(errand: Errand, arrival: Int) -> Progress? {
  stay = try errand.first_stay(arrival)
  Progress { phase: :in_boat, climb: stay.climb, leave: stay.ready, last: stay.last }
}

// What's left of a team's chances if the boat can't be with it before `arrival`.
fn Progress.held_until(self, arrival: Int, errand: Errand) -> Progress? {
  match @phase {
    :in_boat => if arrival <= @climb { self } else { waiting_for(errand, arrival) }
    :out => if arrival > @last { none } else { Progress { ..self, leave: max(@leave, arrival) } }
    :fetched => self
  }
}

fn home_after(leave: Int, errand: Errand) -> Int { leave + transfer_length + errand.passage }

// How things stand once the boat has made the call that leaves the team at `at` as `called`.
fn after_call(
  teams: [Progress],
  at: Size,
  called: Progress,
  errands: [Errand],
  setup: Setup,
  home_by: Int,
) -> List<Progress>? {
  free = (if called.phase == :out { called.climb } else { called.leave }) + transfer_length
  var next = List<Progress>()
  for i, errand in errands {
    team = if i == at {
      called
    } else {
      try teams[i].held_until(free + setup.hop(errands[at].miles, errand.miles), errand)
    }

    if home_after(team.leave, errand) > home_by { return none }
    next.push(team)
  }

  next
}

// There are enough people in the boat, with the right skills, for this errand's team.
fn can_spare(errand: Errand, teams: [Progress], errands: [Errand], crew: Crew) -> Bool {
  var hands = Int(errand.hands)
  for i, team in teams {
    if team.phase == :out { hands += errands[i].hands }
  }

  if hands > crew.hands { return false }
  for skill in errand.skills {
    var holders = 1
    for i, team in teams {
      if team.phase == :out and errands[i].skills.has(skill) { holders += 1 }
    }

    if holders > crew.holders.of(skill) { return false }
  }

  true
}

// How things could stand after one more call.
fn next_calls(
  teams: [Progress],
  errands: [Errand],
  setup: Setup,
  home_by: Int,
) -> List<List<Progress>> {
  var nexts = List<List<Progress>>()
  for at, team in teams {
    if team.phase == :out {
      called = Progress { ..team, phase: :fetched }
      if after_call(teams, at, called, errands, setup, home_by) is some(next) { nexts.push(next) }
    } else if team.phase == :in_boat and can_spare(errands[at], teams, errands, setup.crew) {
      // A stay has to fit into one spell of weather that the team could leave in, so each is tried.
      var waiting = team
      loop {
        called = Progress { ..waiting, phase: :out }
        next = after_call(teams, at, called, errands, setup, home_by) else break
        nexts.push(next)
        waiting = waiting_for(errands[at], waiting.last + 1) else break
      }
    }
  }

  nexts
}

// The soonest that the boat could be home.
fn home_of(teams: [Progress], errands: [Errand]) -> Int {
  var home = 0
  for i, team in teams { home = max(home, home_after(team.leave, errands[i])) }
  home
}

// Makes the rest of the calls, so that every team is fetched.
fn finish(
  teams: [Progress],
  errands: [Errand],
  setup: Setup,
  home_by: Int,
  aim: Aim,
  edit steps: Int,
) -> List<Progress>? {
  steps += 1
  if home_of(teams, errands) > home_by { return none }
  if teams.all(team => team.phase == :fetched) { return teams }

  var best: List<Progress>? = none, deadline = home_by
  for next in next_calls(teams, errands, setup, home_by) {
    // allow(may-not-terminate): each level makes a call, and an errand only has two.
    found = finish(next, errands, setup, deadline, aim, edit steps) else continue
    if aim == :any_at_all { return found }
    deadline = home_of(found, errands) - 1
    best = found
  }

  best
}

// A timetable for a boat that sails at `departure`. `steps` counts the work that's done.
pub fn timetable_from(
  departure: Int,
  home_by: Int,
  errands: [Errand],
  setup: Setup,
  aim: Aim,
  edit steps: Int,
) -> Timetable? {
  var teams = List<Progress>()
  for errand in errands {
    teams.push(try waiting_for(errand, departure + errand.passage))
  }

  fetched = try finish(teams, errands, setup, home_by, aim, edit steps)
  visits = fetched.map(team => Visit { climb: team.climb, leave: team.leave })
  Timetable { departure, visits, home: home_of(fetched, errands) }
}
