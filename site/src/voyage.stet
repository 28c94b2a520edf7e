// What the page calls the day: one trip for several jobs, and what makes one safe. Finding one is
// left to ferry.stet and best_voyage.stet.
import unicode
import ./job { Days, Job, Skill, transfer_length }
import ./plan { Plan, is_safe }
import ./setup { Setup }

pub const max_teams = 4

// A team's plan is for the whole trip, as if its job were the only one. So it begins with a passage
// from harbor and ends with one back, and the boat makes its other calls while the plan waits.
pub data Team { job: Job, plan: Plan }

pub data Voyage { teams: List<Team> } where teams.size >= 1

pub fn Voyage.departure(self) -> Int { @teams[0].plan.departure() }
pub fn Voyage.home(self) -> Int { @teams[0].plan.home() }
pub fn Voyage.time_at_sea(self) -> Int { @home() - @departure() }
pub fn Voyage.jobs(self) -> List<Job> { @teams.map(team => team.job) }
pub fn Voyage.kwh_saved(self, days: Days) -> Int { @teams.sum(team => team.job.kwh_saved(days)) }

pub fn Voyage.teams_by_climb(self) -> List<Team> { @teams.sorted_by(team => team.plan.climbing()) }

pub fn Team.is_out_at(self, quarter: Int) -> Bool { @plan.climbing() <= quarter < @plan.off() }

// It's the same for two jobs just when they're at one turbine.
pub fn turbine_key(job: Job) -> Text { unicode.name_key(job.turbine) }

// The boat can finish the transfer that starts at one of these times, and then hop to the other.
pub spec fn are_apart(one: Int, other: Int, hop: Int) -> Bool {
  one + transfer_length + hop <= other or other + transfer_length + hop <= one
}

spec fn can_share_the_boat(one: Team, other: Team, setup: Setup) -> Bool {
  hop = setup.hop(one.job.miles, other.job.miles)
  turbine_key(one.job) != turbine_key(other.job)
    and are_apart(one.plan.climbing(), other.plan.climbing(), hop)
    and are_apart(one.plan.climbing(), other.plan.leaving(), hop)
    and are_apart(one.plan.leaving(), other.plan.climbing(), hop)
    and are_apart(one.plan.leaving(), other.plan.leaving(), hop)
}

pub spec fn hands_out(teams: [Team], quarter: Int) -> Int {
  teams.sum(team => if team.is_out_at(quarter) { Int(team.job.hands) } else { 0 })
}

pub spec fn holders_out(teams: [Team], skill: Skill, quarter: Int) -> Int {
  teams.sum(team => if team.is_out_at(quarter) and team.job.skills.has(skill) { 1 } else { 0 })
}

// Each job keeps every rule that it has alone, in the one trip that they share. The boat has time
// to get between any two transfers, and the teams that are out never need more than the crew has.
pub spec fn is_safe_voyage(voyage: Voyage, setup: Setup) -> Bool {
  teams = voyage.teams
  teams.size <= max_teams
    and every team in teams {
      setup.crew.can_do(team.job)
        and is_safe(team.plan, setup.trip(team.job), setup.day())
        and team.plan.departure() == voyage.departure()
        and team.plan.home() == voyage.home()
    }
    and every i in 0..teams.size {
      every j in 0..teams.size { i == j or can_share_the_boat(teams[i], teams[j], setup) }
    }
    and every quarter: Int { hands_out(teams, quarter) <= setup.crew.hands }
    and every skill: Skill {
      every quarter: Int {
        holders_out(teams, skill, quarter) <= setup.crew.holders.of(skill)
      }
    }
}
