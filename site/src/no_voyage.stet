// Why the page has no voyage to show, and how the day's panel and the advice each put that.
import ./candidates { is_wanted }
import ./shortlist { Choice }

pub type NoVoyage =
  | still_planning
  | nothing_fits
  | all_left_out
  | savers_left_out
  | none_saves
  | all_left_out_and_none_saves

// `choices` are the listed jobs. If any is a candidate there's a voyage, which isn't found yet.
pub fn why_no_voyage(choices: [Choice]) -> NoVoyage {
  if choices.is_empty() { return :nothing_fits }
  if choices.any(is_wanted) { return :still_planning }
  are_all_left_out = choices.all(choice => choice.job.is_left_out)
  if choices.any(choice => choice.kwh_saved > 0) {
    if are_all_left_out { :all_left_out } else { :savers_left_out }
  } else {
    if are_all_left_out { :all_left_out_and_none_saves } else { :none_saves }
  }
}

pub fn NoVoyage.in_the_panel(self) -> Str {
  match self {
    :still_planning => "Working out the day…"
    :nothing_fits => "There's no day to plan, because no job fits."
    :all_left_out | :all_left_out_and_none_saves =>
      "There's no day to plan, because every job that fits is left out."
    :savers_left_out =>
      "There's no day to plan, because every job that fits and saves something is left out."
    :none_saves => "There's no day to plan, because no job that fits would save anything."
  }
}

// The advice doesn't mention the marks if taking them off wouldn't help.
pub fn NoVoyage.as_advice(self) -> Str {
  match self {
    :nothing_fits => "Try another boat, a longer shift or more skills."
    :none_saves | :all_left_out_and_none_saves =>
      "None is worth going out for: stopping the turbine would cost more than the job saves."
    :still_planning | :all_left_out | :savers_left_out => @in_the_panel()
  }
}
