// What the page calls the day: one trip for several jobs, and what makes one safe. Finding one is
// left to best_voyage.stet, which has a map of the search.
import unicode
import ./job { Crew, Days, Hands, Job, Skill, transfer_length }
import ./plan { Plan, is_safe }
import ./setup { Setup }
import ./weather { Forecast, is_no_calmer }

pub const max_teams = 4

// A team's plan is for the whole trip, as if its job were the only one. So it begins with a passage
// from harbor and ends with one back, and the boat makes its other calls while the plan waits.
pub data Team { job: Job, plan: Plan }

pub data Voyage { teams: List<Team> } where teams.size >= 1

pub fn Voyage.departure(self) -> Int { @teams[0].plan.departure() }
pub fn Voyage.home(self) -> Int { @teams[0].plan.home() }
pub fn Voyage.time_at_sea(self) -> Int { @home() - @departure() }

pub fn Voyage.jobs(self) -> List<Job> {
  claim @is_for(result)

  @teams.map(team => team.job)
}

pub spec fn Voyage.worth(self, days: Days) -> Int { @teams.sum(team => team.job.worth(days)) }

pub fn Voyage.kwh_saved(self, days: Days) -> Int {
  claim result == @worth(days)

  var kwh = 0
  for team in @teams { kwh += team.job.kwh_saved(days) }
  kwh
}

pub spec fn Voyage.does(self, job: Job) -> Bool {
  any team in @teams { team.job == job }
}

pub spec fn Voyage.is_for(self, jobs: [Job]) -> Bool {
  @teams.size == jobs.size and every i, team in @teams { team.job == jobs[i] }
}

pub fn Voyage.teams_by_climb(self) -> List<Team> { @teams.sorted_by(team => team.plan.climbing()) }

// `call` is when one of the boat's transfers starts.
pub fn Team.is_out_at(self, call: Int) -> Bool { @plan.climbing() <= call <= @plan.leaving() }

// It's the same for two jobs just when they're at one turbine.
pub fn turbine_key(job: Job) -> Text { unicode.name_key(job.turbine) }

// The boat can finish the transfer that starts at one of these times, and then hop to the other.
pub spec fn are_apart(one: Int, other: Int, hop: Int) -> Bool {
  one + transfer_length + hop <= other or other + transfer_length + hop <= one
}

pub spec fn can_share_the_boat(one: Team, other: Team, setup: Setup) -> Bool {
  hop = setup.hop(one.job.miles, other.job.miles)
  turbine_key(one.job) != turbine_key(other.job)
    and are_apart(one.plan.climbing(), other.plan.climbing(), hop)
    and are_apart(one.plan.climbing(), other.plan.leaving(), hop)
    and are_apart(one.plan.leaving(), other.plan.climbing(), hop)
    and are_apart(one.plan.leaving(), other.plan.leaving(), hop)
}

// What a team takes from the crew while it's out: technicians, and someone who holds each skill.
pub type Need = hands | holders(Skill)

pub spec fn Need.of_team(self, hands: Hands, skills: [Skill]) -> Int {
  match self {
    :hands => hands
    :holders(skill) => if skills.has(skill) { 1 } else { 0 }
  }
}

pub spec fn Need.in_crew(self, crew: Crew) -> Int {
  match self {
    :hands => crew.hands
    :holders(skill) => crew.holders.of(skill)
  }
}

pub spec fn Team.takes(self, need: Need, quarter: Int) -> Int {
  is_out = @plan.climbing() <= quarter < @plan.leaving() + transfer_length
  if is_out { need.of_team(@job.hands, @job.skills) } else { 0 }
}

// Each job keeps every rule that it has alone, in the one trip that they share. The boat has time
// to get between any two transfers, and the teams that are out never need more than the crew has.
pub spec fn is_safe_voyage(voyage: Voyage, setup: Setup) -> Bool {
  teams = voyage.teams
  teams.size <= max_teams
    and every team in teams {
      setup.crew.can_do(team.job)
        and is_safe(team.plan, setup.trip(team.job), setup.conditions())
        and team.plan.departure() == voyage.departure()
        and team.plan.home() == voyage.home()
    }
    and every i in 0..teams.size {
      every j in 0..teams.size { i == j or can_share_the_boat(teams[i], teams[j], setup) }
    }
    and every need: Need {
      every quarter: Int {
        teams.sum(team => team.takes(need, quarter)) <= need.in_crew(setup.crew)
      }
    }
}

// Whatever voyage is safe in worse weather is safe in calmer weather too.
pub proof fn safe_in_calmer_weather(voyage: Voyage, setup: Setup, worse: Forecast) {
  require is_no_calmer(worse, setup.forecast)
  require is_safe_voyage(voyage, Setup { ..setup, forecast: worse })
  claim is_safe_voyage(voyage, setup)
}

// The voyage is safe, for just these jobs, and sails at `departure` if that's given.
pub spec fn Voyage.answers(self, jobs: [Job], departure: Int?, setup: Setup) -> Bool {
  opaque
  is_safe_voyage(self, setup) and @is_for(jobs) and (departure is none or departure == @departure())
}

// It saves more than `other`, or the same in no more time at sea.
pub spec fn Voyage.is_as_good_as(self, other: Voyage, days: Days) -> Bool {
  @worth(days) > other.worth(days)
    or (@worth(days) == other.worth(days) and @time_at_sea() <= other.time_at_sea())
}
