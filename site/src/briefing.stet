// A plan in words.
import unicode
import ./clock { length_of, time_of }
import ./dating { Dating, name_of }
import ./job { Job }
import ./last_chance { last_chance }
import ./pinch { tightest }
import ./plan { Plan }
import ./setup { Setup }
import ./span { Span, times_of }
import ./weather { Worsening }

pub fn outline(plan: Plan) -> Text {
  waiting = if plan.waiting() == 0 {
    "no waiting"
  } else {
    "{length_of(plan.waiting())} of waiting"
  }

  "Sail at {time_of(plan.departure())}, home at {time_of(plan.home())}, with {waiting}."
}

pub fn closest_call(plan: Plan, job: Job, setup: Setup) -> Text {
  pinch = tightest(plan, setup.trip(job), setup.day())
  (activity, measure, unit) =
    (unicode.lower(pinch.activity.label), pinch.measure.name, pinch.measure.unit)
  when = "at {time_of(pinch.quarter)}, in {measure} of {pinch.value} {unit} against a limit of {pinch.limit} {unit}"

  // "Leaving at 12:00" would tell a crew that's still at work then the wrong time to go.
  if pinch.activity == :leaving and pinch.quarter < plan.leaving() {
    return "The closest call is the way off {when} for leaving."
  }

  "The closest call is {activity} {when}."
}

pub fn time_in_hand(plan: Plan, job: Job, setup: Setup) -> Text {
  latest = last_chance(plan, setup.trip(job), setup.day())
  opening = "The last chance to leave is {time_of(latest)}"
  if latest == plan.leaving() { return "{opening}, as planned, so there's no time in hand." }
  "{opening}, which is {length_of(latest - plan.leaving())} in hand after the planned {time_of(plan.leaving())}."
}

// The text to send to the crew. `setup` already has the worsening applied.
pub fn briefing(plan: Plan, job: Job, setup: Setup, worsening: Worsening, dating: Dating) -> Text {
  claim if dating.warning() is some(warning) { result.starts_with(warning) }

  // It names the date, since "tomorrow" would be wrong by the time that the crew reads it.
  day = if dating.date is some(date) { ", {name_of(date, dating.today)}" } else { "" }
  var lines: List<Text> = ["{job.turbine}: {job.title} ({setup.boat.name}){day}", outline(plan), ""]
  for i, stage in setup.trip(job) {
    how = if stage.can_pause { "can pause" } else { "unbroken" }
    limit = setup.boat.limits.of(stage.activity)
    lines.push("{times_of(plan.bookings[i].quarters)}  {stage.name} ({how}, up to {limit.text()})")
  }

  lines.push("")
  if worsening > 0 {
    lines.push("This supposes weather {worsening}% worse than forecast.")
  }

  stay = Span { start: plan.aboard(), end: plan.off() }
  lines.push("The limits for leaving hold for the whole stay, {stay.text()}.")
  lines.push(time_in_hand(plan, job, setup))
  lines.push(closest_call(plan, job, setup))
  text = lines.join("\n")
  if dating.warning() is some(warning) { "{warning}\n\n{text}" } else { text }
}
