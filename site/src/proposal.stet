// The voyage that the page proposes, with all that it says about it.
import ./best_voyage { best_voyage, is_best_voyage }
import ./board { Board, Survey }
import ./candidates { candidates_of, is_wanted }
import ./ferry { its_jobs_go_together }
import ./leaders { TooLong }
import ./margin { Grade, grade_of }
import ./voyage { Voyage }
import ./voyage_margin { fit_one_trip, voyage_margin }
import ./weather { Worsening }

// The margins are counted from the forecast as it was entered. If the voyage is fragile, `safer`
// is the best one with the slider at `safer_at`.
pub data Proposal { voyage: Voyage, margin: Worsening, sailing_margin: Worsening, safer: Voyage? }

// A voyage that this much worsening rules out is fragile.
pub const safer_at = Grade.fair.least_margin

pub spec fn Proposal.is_for(self, board: Board, survey: Survey) -> Bool {
  (jobs, safer_board) = (@voyage.jobs(), Board(survey, safer_at))
  is_best_voyage(@voyage, candidates_of(board.choices), board.setup)
    and every percent: Worsening {
      worse = survey.as_forecast.worsened(percent)
      fit_one_trip(jobs, none, worse) == (percent <= @margin)
        and fit_one_trip(jobs, @voyage.departure(), worse) == (percent <= @sailing_margin)
    }
    and match @safer {
      some(safer) => @margin < safer_at
        and is_best_voyage(safer, candidates_of(safer_board.choices), safer_board.setup)
      none => @margin >= safer_at or not safer_board.choices.any(is_wanted)
    }
}

fn voyage_on(board: Board, patience: Int?) -> Voyage? fails TooLong {
  claim if patience is none { succeeds }
  claim if succeeds { (result is none) == not board.choices.any(is_wanted) }
  claim if succeeds and result is some(voyage) {
    is_best_voyage(voyage, candidates_of(board.choices), board.setup)
  }

  candidates = candidates_of(board.choices)
  if candidates.is_empty() { return none }
  best_voyage(candidates, board.setup, patience)
}

// There's none if there are no candidates.
pub fn proposal_for(board: Board, survey: Survey, patience: Int?) -> Proposal? fails TooLong {
  require board.setup.crew == survey.as_forecast.crew
  claim if patience is none { succeeds }
  claim if succeeds { (result is none) == not board.choices.any(is_wanted) }
  claim if succeeds and result is some(proposal) { proposal.is_for(board, survey) }

  voyage = try voyage_on(board, patience)
  jobs = voyage.jobs()
  proof its_jobs_go_together(voyage, jobs, board.setup)
  margin =
    voyage_margin(jobs, none, survey.as_forecast) else panic("the voyage is safe in the forecast")
  sailing_margin = voyage_margin(jobs, voyage.departure(), survey.as_forecast)
    else panic("the voyage is safe in the forecast")
  safer = if grade_of(margin) == :fragile {
    voyage_on(Board(survey, safer_at), patience)
  } else {
    none
  }

  Proposal { voyage, margin, sailing_margin, safer }
}

pub fn proposal_however_long(board: Board, survey: Survey) -> Proposal? {
  claim (result is none) == not board.choices.any(is_wanted)
  claim if result is some(proposal) { proposal.is_for(board, survey) }

  proposal_for(board, survey, none) catch _ { panic("it has no limit") }
}
