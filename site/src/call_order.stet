// Finds a timetable for a sailing time, by trying the boat's calls in every order.
import ./errand { Errand }
import ./progress {
  Progress, are_sound, branches_for, home_after, is_followed, keep_up, next_among, taken,
  waiting_for,
}
import ./setup { Setup }
import ./timetable { Rival, Timetable, Visit, in_use }
import ./voyage { Need }

// The search either stops at the first timetable that works, or goes on for the one that's home
// soonest.
pub type Aim = any_at_all | soonest

// Each way that things could stand after one more call, for any team.
fn all_branches(
  teams: [Progress],
  departure: Int,
  errands: [Errand],
  setup: Setup,
  home_by: Int,
) -> List<List<Progress>> {
  proved require are_sound(teams, departure, errands, setup)
  proved require any team in teams { team.phase != :fetched }
  claim every next in result { are_sound(next, departure, errands, setup) }
  claim every rival: Rival {
    if is_followed(rival, teams, errands, setup, home_by) {
      any next in result { keep_up(next, rival) }
    }
  }

  var branches = List<List<Progress>>()
  for at in 0..teams.size {
    invariant every rival: Rival {
      if is_followed(rival, teams, errands, setup, home_by)
          and next_among(teams.size, teams, rival) < at {
        any next in branches { keep_up(next, rival) }
      }
    }

    branches.append(branches_for(at, teams, departure, errands, setup, home_by))
  }

  branches
}

// The soonest that the boat could be home.
fn home_of(teams: [Progress], errands: [Errand]) -> Int {
  proved require teams.size == errands.size
  claim every i, team in teams { home_after(team.leave, errands[i]) <= result }
  claim teams.size == 0
    or any i in 0..teams.size { home_after(teams[i].leave, errands[i]) == result }

  var home = 0
  for i, team in teams {
    invariant (i == 0 and home == 0)
      or any j in 0..i { home_after(teams[j].leave, errands[j]) == home }

    home = max(home, home_after(team.leave, errands[i]))
  }

  home
}

spec fn are_finished(
  teams: [Progress],
  departure: Int,
  errands: [Errand],
  setup: Setup,
  home_by: Int,
) -> Bool {
  are_sound(teams, departure, errands, setup)
    and home_of(teams, errands) <= home_by
    and every team in teams { team.phase == :fetched }
}

// Makes the rest of the calls, so that every team is fetched.
fn finish(
  teams: [Progress],
  departure: Int,
  errands: [Errand],
  setup: Setup,
  home_by: Int,
  aim: Aim,
  edit steps: Int,
) -> List<Progress>? {
  proved require are_sound(teams, departure, errands, setup) and errands.size > 0
  claim if result is some(found) { are_finished(found, departure, errands, setup, home_by) }
  claim every rival: Rival {
    if is_followed(rival, teams, errands, setup, home_by) {
      result is some(found) and (aim == :any_at_all or home_of(found, errands) <= rival.home)
    }
  }

  steps += 1
  if home_of(teams, errands) > home_by { return none }
  if teams.all(team => team.phase == :fetched) { return teams }

  branches = all_branches(teams, departure, errands, setup, home_by)
  var best: List<Progress>? = none, deadline = home_by
  for at, next in branches {
    invariant match best {
      some(found) => are_finished(found, departure, errands, setup, home_by)
        and deadline == home_of(found, errands) - 1
      none => deadline == home_by
    }

    invariant every rival: Rival {
      every k in 0..at {
        not is_followed(rival, branches[k], errands, setup, deadline)
      }
    }

    // allow(may-not-terminate): each level makes a call, and an errand only has two.
    found = finish(next, departure, errands, setup, deadline, aim, edit steps) else continue
    if aim == :any_at_all { return found }
    deadline = home_of(found, errands) - 1
    best = found
  }

  best
}

// A timetable for a boat that sails at `departure`. `steps` counts the work that's done.
pub fn timetable_from(
  departure: Int,
  home_by: Int,
  errands: [Errand],
  setup: Setup,
  aim: Aim,
  edit steps: Int,
) -> Timetable? {
  proved require 0 <= departure and errands.size > 0
  claim if result is some(found) {
    found.works(errands, setup) and found.departure == departure and found.home <= home_by
  }

  claim every rival: Rival {
    if rival.works(errands, setup) and departure <= rival.departure and rival.home <= home_by {
      result is some(found) and (aim == :any_at_all or found.home <= rival.home)
    }
  }

  var teams = List<Progress>()
  for at, errand in errands {
    invariant teams.size == at and every i, team in teams {
      team.phase == :in_boat
        and departure + errands[i].passage <= team.climb
        and errands[i].offers(team.climb, team.last)
    }

    teams.push(try waiting_for(errand, departure + errand.passage))
  }

  fetched = try finish(teams, departure, errands, setup, home_by, aim, edit steps)
  visits = fetched.map(team => Visit { climb: team.climb, leave: team.leave })
  prove every need: Need {
    every quarter: Int {
      in_use(visits, errands, need, quarter) == taken(fetched, errands, need, quarter)
    }
  }

  Timetable { departure, visits, home: home_of(fetched, errands) }
}
