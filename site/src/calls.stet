// The boat's calls on a voyage, and its legs between them.
import ./job { passage_length, transfer_length }
import ./setup { Setup }
import ./span { Span }
import ./voyage { Voyage }

pub table Transfer | label: Str {
  on               | "Drop off"
  off              | "Fetch"
}

// `team` is a position among the voyage's teams.
pub data Call { key start: Int, transfer: Transfer, team: Size }

pub fn calls_of(voyage: Voyage) -> List<Call> {
  claim result.size == 2 * voyage.teams.size
  claim every i in 1..result.size { result[i - 1].start <= result[i].start }
  claim every at, team in voyage.teams {
    result.has(Call { start: team.plan.climbing(), transfer: :on, team: at })
      and result.has(Call { start: team.plan.leaving(), transfer: :off, team: at })
  }

  var calls = List<Call>()
  for at, team in voyage.teams {
    calls.push(Call { start: team.plan.climbing(), transfer: :on, team: at })
    calls.push(Call { start: team.plan.leaving(), transfer: :off, team: at })
  }

  calls.sorted_by(call => call.start)
}

pub fn Call.span(self) -> Span { Span { start: @start, end: @start + transfer_length } }

// When the boat is under way. It hops as soon as a transfer ends, and waits at the next turbine.
pub fn legs_of(voyage: Voyage, setup: Setup) -> List<Span> {
  var legs = List<Span>(), free = voyage.departure(), previous: Size? = none
  for call in calls_of(voyage) {
    miles = voyage.teams[call.team].job.miles
    length: Int = match previous {
      none => passage_length(miles, setup.boat.knots)
      some(at) if at == call.team => 0
      some(at) => setup.hop(voyage.teams[at].job.miles, miles)
    }

    if length > 0 { legs.push(Span { start: free, end: free + length }) }
    (free, previous) = (call.span().end, call.team)
  }

  legs + [Span { start: free, end: voyage.home() }]
}

pub fn Call.label(self, voyage: Voyage) -> Text {
  job = voyage.teams[@team].job
  "{@transfer.label} at {job.turbine}: {job.title}"
}
