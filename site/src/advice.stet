// The page's answer, in a sentence or two.
import ./board { Survey }
import ./clock { time_of }
import ./dating { Dating }
import ./figures { megawatt_hours }
import ./margin { grade_of, sailing_margin }
import ./setup { can_sail_at }
import ./shortlist { Choice }
import ./weather { Worsening }

pub fn tally(fitting: Int, total: Int, worsening: Worsening, dating: Dating) -> Text {
  if total == 0 { return "The backlog is empty" }
  when = if worsening == 0 { dating.when() } else { "if it's {worsening}% worse" }
  if fitting == 0 { return "No job fits {when}" }
  verb = if fitting == 1 { "fits" } else { "fit" }
  "{fitting} of {total.with_noun("job", "jobs")} {verb} {when}"
}

// `choices` are in their ranked order.
pub fn advice(choices: [Choice], survey: Survey, dating: Dating) -> Text {
  claim if dating.warning() is some(warning) { result == warning }

  if dating.warning() is some(warning) { return warning }
  best = choices.first() else return "Try another boat, a longer shift or more skills."
  if best.kwh_saved <= 0 {
    return "None is worth going out for: stopping the turbine would cost more than the job saves."
  }

  opening = "Best: {name_of(best)}, sailing at {time_of(best.plan.departure())} to save {megawatt_hours(best.kwh_saved)}."
  if not needs_warning(best, survey) { return opening }
  if not is_fragile(best, survey) {
    return "{opening} That sailing time is fragile. Move the slider up for a safer one."
  }

  safer = choices.first_where(choice => choice.kwh_saved > 0 and not is_fragile(choice, survey))
    else return "{opening} It's fragile, and there's no safer job that's worth the trip."
  "{opening} It's fragile. A safer bet: {name_of(safer)}."
}

fn name_of(choice: Choice) -> Text { "“{choice.job.title}” at {choice.job.turbine}" }

fn needs_warning(choice: Choice, survey: Survey) -> Bool {
  // A crew is only sent out without a warning if it could still do the job and get home, from that
  // sailing time, on a day that's 10% worse.
  claim result
    == not can_sail_at(choice.plan.departure(), choice.job, survey.as_forecast.worsened(10))

  margin = sailing_margin(choice.plan.departure(), choice.job, survey.as_forecast)
  grade_of(margin else panic("a listed plan is safe in the forecast")) == :fragile
}

fn is_fragile(choice: Choice, survey: Survey) -> Bool {
  grade_of(survey.margins.get(choice.job.id) else panic("a listed job has a margin")) == :fragile
}
