// The boat's calls on a voyage, and how late each team could be fetched.
import ./job { passage_length, transfer_length }
import ./schedule { allowed_until, deadline_for }
import ./setup { Setup }
import ./span { Span }
import ./voyage { Team, Voyage }

pub table Transfer | label: Str {
  on               | "Drop off"
  off              | "Fetch"
}

// `team` is a position among the voyage's teams.
pub data Call { key start: Int, transfer: Transfer, team: Size }

pub fn calls_of(voyage: Voyage) -> List<Call> {
  var calls = List<Call>()
  for at, team in voyage.teams {
    calls.push(Call { start: team.plan.climbing(), transfer: :on, team: at })
    calls.push(Call { start: team.plan.leaving(), transfer: :off, team: at })
  }

  calls.sorted_by(call => call.start)
}

pub fn Call.span(self) -> Span { Span { start: @start, end: @start + transfer_length } }

// When the boat is under way. It hops as soon as a transfer ends, and waits at the next turbine.
pub fn legs_of(voyage: Voyage, setup: Setup) -> List<Span> {
  var legs = List<Span>(), free = voyage.departure(), previous: Size? = none
  for call in calls_of(voyage) {
    miles = voyage.teams[call.team].job.miles
    length: Int = match previous {
      none => passage_length(miles, setup.boat.knots)
      some(at) if at == call.team => 0
      some(at) => setup.hop(voyage.teams[at].job.miles, miles)
    }

    if length > 0 { legs.push(Span { start: free, end: free + length }) }
    (free, previous) = (call.span().end, call.team)
  }

  legs + [Span { start: free, end: voyage.home() }]
}

pub fn Call.label(self, voyage: Voyage) -> Text {
  job = voyage.teams[@team].job
  "{@transfer.label} at {job.turbine}: {job.title}"
}

// The team, and then the others who are out at its planned leaving, in the order that they leave.
fn fetched_from(team: Team, voyage: Voyage) -> List<Team> {
  voyage.teams
    .filter(other => other.is_out_at(team.plan.leaving()))
    .sorted_by(other => other.plan.leaving())
}

// The latest that the first of these teams could start leaving, for a boat that then fetches the
// rest in order and has to be home by `home_by`.
fn latest_leaving(teams: [Team], home_by: Int, setup: Setup) -> Int {
  team = teams[0]
  off_by = if teams.get(1) is some(next) {
    latest_leaving(teams[1..], home_by, setup) - setup.hop(team.job.miles, next.job.miles)
  } else {
    home_by - passage_length(team.job.miles, setup.boat.knots)
  }

  allowed_until(:leaving, team.plan.aboard(), off_by, setup.day()) - transfer_length
}

// Any jobs that aren't begun by the team's planned leaving are given up.
pub fn last_chance_of(team: Team, voyage: Voyage, setup: Setup) -> Int {
  latest_leaving(fetched_from(team, voyage), deadline_for(voyage.departure(), setup.day()), setup)
}
