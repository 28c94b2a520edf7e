// A plan, or a whole voyage, in words.
import unicode
import ./calls { calls_of }
import ./clock { length_of, time_of }
import ./dating { Dating, name_of }
import ./job { Job }
import ./last_chance { last_chance, last_chance_of }
import ./pinch { tightest }
import ./plan { Plan }
import ./setup { Setup }
import ./span { Span, times_of }
import ./voyage { Team, Voyage }
import ./weather { Worsening }

pub fn outline(plan: Plan) -> Text {
  waiting = if plan.waiting() == 0 {
    "no waiting"
  } else {
    "{length_of(plan.waiting())} of waiting"
  }

  "Sail at {time_of(plan.departure())}, home at {time_of(plan.home())}, with {waiting}."
}

pub fn closest_call(plan: Plan, job: Job, setup: Setup) -> Text {
  pinch = tightest(plan, setup.trip(job), setup.conditions())
  (activity, measure, unit) =
    (unicode.lower(pinch.activity.label), pinch.measure.name, pinch.measure.unit)
  when = "at {time_of(pinch.quarter)}, in {measure} of {pinch.value} {unit} against a limit of {pinch.limit} {unit}"

  // "Leaving at 12:00" would tell a crew that's still at work then the wrong time to go.
  if pinch.activity == :leaving and pinch.quarter < plan.leaving() {
    return "The closest call is the way off {when} for leaving."
  }

  "The closest call is {activity} {when}."
}

pub fn time_in_hand(plan: Plan, job: Job, setup: Setup) -> Text {
  last_chance_in_words(last_chance(plan, job, setup), plan)
}

fn last_chance_in_words(latest: Int, plan: Plan) -> Text {
  opening = "The last chance to leave is {time_of(latest)}"
  if latest == plan.leaving() { return "{opening}, as planned, so there's no time in hand." }
  "{opening}, which is {length_of(latest - plan.leaving())} in hand after the planned {time_of(plan.leaving())}."
}

// It names the date, since "tomorrow" would be wrong by the time that the crew reads it.
fn heading(subject: Str, setup: Setup, dating: Dating) -> Text {
  dated = if dating.date is some(date) { ", {name_of(date, dating.today)}" } else { "" }
  "{subject} ({setup.boat.name}){dated}"
}

fn stage_lines(plan: Plan, job: Job, setup: Setup) -> List<Text> {
  var lines = List<Text>()
  for i, stage in setup.trip(job) {
    how = if stage.can_pause { "can pause" } else { "unbroken" }
    limit = setup.boat.limits.of(stage.activity)
    lines.push("{times_of(plan.bookings[i].quarters)}  {stage.name} ({how}, up to {limit.text()})")
  }

  lines
}

fn supposing(worsening: Worsening) -> Text {
  "This supposes weather {worsening}% worse than forecast."
}

fn way_off(plan: Plan) -> Text {
  stay = Span { start: plan.aboard(), end: plan.off() }
  "The limits for leaving hold for the whole stay, {stay.text()}."
}

fn under_any_warning(text: Str, dating: Dating) -> Text {
  if dating.warning() is some(warning) { "{warning}\n\n{text}" } else { text }
}

pub const about_own_trip = "These times are for this job as a trip of its own. In a day with other jobs, go by the day's briefing."

// The text to send to the crew. `setup` already has the worsening applied.
pub fn briefing(plan: Plan, job: Job, setup: Setup, worsening: Worsening, dating: Dating) -> Text {
  // It begins with any warning, and says that it's for a trip of its own before it gives any time.
  spec top = "{heading("{job.turbine}: {job.title}", setup, dating)}\n{about_own_trip}\n"
  claim match dating.warning() {
    some(warning) => result.starts_with("{warning}\n\n{top}")
    none => result.starts_with(top)
  }

  var lines: List<Text> = [outline(plan), ""]
  lines.extend(stage_lines(plan, job, setup))
  lines.push("")
  if worsening > 0 { lines.push(supposing(worsening)) }
  lines.push(way_off(plan))
  lines.push(time_in_hand(plan, job, setup))
  lines.push(closest_call(plan, job, setup))
  title = heading("{job.turbine}: {job.title}", setup, dating)
  under_any_warning("{title}\n{about_own_trip}\n{lines.join("\n")}", dating)
}

pub const about_last_chances = "A team's last chance allows for fetching the others who are out. Jobs not yet begun would be given up."

// The same for a whole voyage.
pub fn voyage_briefing(voyage: Voyage, setup: Setup, worsening: Worsening, dating: Dating) -> Text {
  claim if dating.warning() is some(warning) { result.starts_with(warning) }

  var lines: List<Text> = [
    heading("The day: {voyage.teams.size.with_noun("job", "jobs")}", setup, dating),
  ]
  if worsening > 0 { lines.push(supposing(worsening)) }
  lines.push("")
  lines.push(
    "{time_of(voyage.departure())}  Sail (up to {setup.boat.limits.sailing.text()}, until home)"
  )
  for call in calls_of(voyage) { lines.push("{time_of(call.start)}  {call.label(voyage)}") }
  lines.push("{time_of(voyage.home())}  Home")
  for team in voyage.teams_by_climb() {
    lines.push("")
    lines.extend(team_lines(team, voyage, setup))
  }

  lines.push("")
  lines.push(about_last_chances)
  under_any_warning(lines.join("\n"), dating)
}

// The passages are the boat's, so they're left off a team's stages.
fn team_lines(team: Team, voyage: Voyage, setup: Setup) -> List<Text> {
  Team { job, plan } = team
  skills = if job.skills.is_empty() {
    "none needed"
  } else {
    job.skills.map(skill => skill.label).join(", ")
  }

  stages = stage_lines(plan, job, setup)
  var lines: List<Text> = [
    "{job.turbine}: {job.title}",
    "{job.hands} technicians. Skills: {skills}.",
  ]
  lines.extend(stages[1..stages.size - 1])
  lines.push(way_off(plan))
  lines.push(last_chance_in_words(last_chance_of(team, voyage, setup), plan))
  lines
}
