// The day that the page proposes, with all that it says about it.
import ./best_voyage { TooLong, best_voyage, candidates_of }
import ./board { Board, Survey }
import ./margin { grade_of }
import ./shortlist { Choice }
import ./voyage { Voyage }
import ./voyage_margin { departure_margin, voyage_margin }
import ./weather { Worsening }

// The margins are counted from the forecast as it was entered. If the day is fragile, `safer` is
// the best one at +10%.
pub data Proposal { voyage: Voyage, margin: Worsening, sailing_margin: Worsening, safer: Voyage? }

// A day that this much worsening rules out is fragile.
pub const safer_at = 10

fn voyage_on(board: Board, patience: Int?) -> Voyage? fails TooLong {
  candidates = candidates_of(board.choices)
  if candidates.is_empty() { return none }
  best_voyage(candidates, board.setup, patience)
}

// There's none if there are no candidates.
pub fn proposal_for(board: Board, survey: Survey, patience: Int?) -> Proposal? fails TooLong {
  voyage = try voyage_on(board, patience)
  jobs = voyage.jobs()
  margin = voyage_margin(jobs, survey.as_forecast) else panic("the day is safe in the forecast")
  sailing_margin = departure_margin(voyage.departure(), jobs, survey.as_forecast)
    else panic("the day is safe in the forecast")
  safer = if grade_of(margin) == :fragile {
    voyage_on(Board(survey, safer_at), patience)
  } else {
    none
  }

  Proposal { voyage, margin, sailing_margin, safer }
}

pub fn proposal_however_long(board: Board, survey: Survey) -> Proposal? {
  proposal_for(board, survey, none) catch _ { panic("it has no limit") }
}

pub const still_planning = "Working out the day…"

// `choices` are the listed jobs, of which none is a candidate.
pub fn why_no_day(choices: [Choice]) -> Str {
  if choices.is_empty() { return "There's no day to plan, because no job fits." }
  if choices.all(choice => choice.job.is_left_out) {
    return "There's no day to plan, because every job that fits is left out."
  }

  if choices.any(choice => choice.kwh_saved > 0) {
    return "There's no day to plan, because every job that fits and saves something is left out."
  }

  "There's no day to plan, because no job that fits would save anything."
}
