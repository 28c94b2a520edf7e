// The page's answer, in a sentence or two.
import ./clock { time_of }
import ./dating { Dating }
import ./figures { megawatt_hours }
import ./job { Days }
import ./margin { grade_of }
import ./no_voyage { why_no_voyage }
import ./proposal { Proposal, safer_at }
import ./shortlist { Choice }
import ./voyage { Voyage }
import ./weather { Worsening }

pub fn tally(fitting: Int, total: Int, worsening: Worsening, dating: Dating) -> Text {
  if total == 0 { return "The backlog is empty" }
  when = if worsening == 0 { dating.when() } else { "if it's {worsening}% worse" }
  if fitting == 0 { return "No job fits {when}" }
  verb = if fitting == 1 { "fits" } else { "fit" }
  "{fitting} of {total.with_noun("job", "jobs")} {verb} {when}"
}

// `choices` are the listed jobs, and `proposal` is the one for them, if it's ready.
pub fn advice(proposal: Proposal?, choices: [Choice], days: Days, dating: Dating) -> Text {
  claim if dating.warning() is some(warning) { result == warning }

  if dating.warning() is some(warning) { return warning }
  Proposal { voyage, margin, sailing_margin, safer } =
    proposal else return why_no_voyage(choices).as_advice()
  opening = "Best: {summary_of(voyage, days)}."
  if grade_of(sailing_margin) != :fragile { return opening }
  if grade_of(margin) != :fragile {
    return "{opening} That sailing time is fragile. Move the slider up for a safer one."
  }

  other = safer else return "{opening} It's fragile, and at +{safer_at}% there's no day."
  "{opening} It's fragile. A safer bet, at +{safer_at}%: {summary_of(other, days)}."
}

fn summary_of(voyage: Voyage, days: Days) -> Text {
  names = voyage.teams_by_climb().map(team => "“{team.job.title}” at {team.job.turbine}")
  (rest, last) = (names[..names.size - 1], names[names.size - 1])
  jobs = if rest.is_empty() { last } else { "{rest.join(", ")} and {last}" }
  "{jobs}, sailing at {time_of(voyage.departure())} to save {megawatt_hours(voyage.kwh_saved(days))}"
}
