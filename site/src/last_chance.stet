// How long a crew could stay on the turbine, if its work overran.
import ./job { Job, passage_length, transfer_length }
import ./plan { Plan }
import ./schedule { allowed_until, deadline_for }
import ./setup { Setup }
import ./voyage { Team, Voyage, can_share_the_boat, is_safe_voyage, turbine_key }

// The team, and the others who are out at its planned leaving, in the order that they leave.
pub fn fetched_from(team: Team, voyage: Voyage) -> List<Team> {
  spec out = voyage.teams.filter(other => other.is_out_at(team.plan.leaving()))
  claim is_permutation(result, out)
  claim every i in 1..result.size { result[i - 1].plan.leaving() <= result[i].plan.leaving() }

  voyage.teams
    .filter(other => other.is_out_at(team.plan.leaving()))
    .sorted_by(other => other.plan.leaving())
}

// The first of these teams could start leaving at `start`, and the boat, which sailed at
// `departure`, could then fetch the rest in order and get home. None leaves before it's planned to.
pub spec fn can_fetch(teams: [Team], start: Int, departure: Int, setup: Setup) -> Bool {
  team = teams.first() else return false
  (conditions, off) = (setup.conditions(), start + transfer_length)
  home = off + passage_length(team.job.miles, setup.boat.knots)
  team.plan.leaving() <= start
    and off <= conditions.shift.end_quarter()
    and every quarter in team.plan.aboard()..off { conditions.allows(:leaving, quarter) }
    and match teams.get(1) {
      some(next) => any later: Int {
        off + setup.hop(team.job.miles, next.job.miles) <= later
          and can_fetch(teams[1..], later, departure, setup)
      }
      none => home <= conditions.shift.end_quarter()
        and every quarter in departure..home { conditions.allows(:sailing, quarter) }
    }
}

// As they're planned, the boat has time to fetch these teams in order and get home.
spec fn leave_in_turn(teams: [Team], departure: Int, setup: Setup) -> Bool {
  every team in teams { can_leave_as_planned(team, departure, setup) }
    and every i in 1..teams.size {
      teams[i - 1].plan.leaving()
          + transfer_length
          + setup.hop(teams[i - 1].job.miles, teams[i].job.miles)
        <= teams[i].plan.leaving()
    }
}

spec fn can_leave_as_planned(team: Team, departure: Int, setup: Setup) -> Bool {
  (plan, conditions) = (team.plan, setup.conditions())
  0 <= departure <= plan.aboard() <= plan.leaving()
    and plan.off() == plan.leaving() + transfer_length
    and plan.off() + passage_length(team.job.miles, setup.boat.knots)
      <= deadline_for(departure, conditions)
    and every quarter in plan.aboard()..plan.off() { conditions.allows(:leaving, quarter) }
}

// The latest that the first of these teams could start leaving, with the rest fetched after it.
fn latest_leaving(teams: [Team], departure: Int, setup: Setup) -> Int {
  require teams.size > 0
  claim if leave_in_turn(teams, departure, setup) {
    teams[0].plan.leaving() <= result and every start: Int {
      can_fetch(teams, start, departure, setup) == (teams[0].plan.leaving() <= start <= result)
    }
  }

  (team, conditions) = (teams[0], setup.conditions())
  off_by = if teams.get(1) is some(next) {
    latest = latest_leaving(teams[1..], departure, setup)
    prove if leave_in_turn(teams, departure, setup) {
      leave_in_turn(teams[1..], departure, setup)
        and can_fetch(teams[1..], latest, departure, setup)
    }

    latest - setup.hop(team.job.miles, next.job.miles)
  } else {
    deadline_for(departure, conditions) - passage_length(team.job.miles, setup.boat.knots)
  }

  allowed_until(:leaving, team.plan.aboard(), off_by, conditions) - transfer_length
}

proof fn those_who_are_out_leave_in_turn(team: Team, voyage: Voyage, teams: [Team], setup: Setup) {
  require is_safe_voyage(voyage, setup) and voyage.teams.has(team)
  require is_permutation(teams, voyage.teams.filter(other => other.is_out_at(team.plan.leaving())))
  require every i in 1..teams.size { teams[i - 1].plan.leaving() <= teams[i].plan.leaving() }
  claim teams.first() == team and leave_in_turn(teams, voyage.departure(), setup)

  prove every other in voyage.teams { can_leave_as_planned(other, voyage.departure(), setup) }

  out = voyage.teams.filter(other => other.is_out_at(team.plan.leaving()))
  prove out.all_distinct(other => turbine_key(other.job))
  prove teams.all_distinct(other => turbine_key(other.job))
  prove every other in teams { voyage.teams.has(other) }
  prove every j in 0..teams.size {
    every i in 0..j { can_share_the_boat(teams[i], teams[j], setup) }
  }

  prove every other in teams { can_leave_as_planned(other, voyage.departure(), setup) }
  prove every i in 1..teams.size {
    teams[i - 1].plan.leaving()
        + transfer_length
        + setup.hop(teams[i - 1].job.miles, teams[i].job.miles)
      <= teams[i].plan.leaving()
  } by {
    prove can_share_the_boat(teams[i - 1], teams[i], setup)
  }

  prove teams.has(team)
  prove every i in 0..teams.size { teams[0].plan.leaving() <= teams[i].plan.leaving() }
}

// The latest time at which the plan's crew, having stayed aboard, could start leaving and get home.
pub fn last_chance(plan: Plan, job: Job, setup: Setup) -> Int {
  latest_leaving([Team { job, plan }], plan.departure(), setup)
}

// The same for one of a voyage's teams. Any jobs that aren't yet begun are given up.
pub fn last_chance_of(team: Team, voyage: Voyage, setup: Setup) -> Int {
  spec out = fetched_from(team, voyage)
  claim if is_safe_voyage(voyage, setup) and voyage.teams.has(team) {
    out.first() == team and team.plan.leaving() <= result and every start: Int {
      can_fetch(out, start, voyage.departure(), setup) == (team.plan.leaving() <= start <= result)
    }
  }

  teams = fetched_from(team, voyage)
  prove if is_safe_voyage(voyage, setup) and voyage.teams.has(team) {
    teams.first() == team and leave_in_turn(teams, voyage.departure(), setup)
  } by {
    those_who_are_out_leave_in_turn(team, voyage, teams, setup)
  }

  latest_leaving(teams, voyage.departure(), setup)
}
