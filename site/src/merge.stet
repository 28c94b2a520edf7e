// A form shows a copy of what's saved, which another tab may change before the form is saved. So
// only what the lead changed is taken from it. `seen` is the copy, `ours` is what she made of it,
// and `theirs` is what's saved by now.
import ./job { Boat, Job, Skill }
import ./limits { Activity }
import ./weather { Limit, Weather }

// If both changed the same thing, the later save wins.
fn merged<T: Equal + Copy>(seen: T, ours: T, theirs: T) -> T {
  if ours == seen { theirs } else { ours }
}

pub fn merged_weather(seen: Weather, ours: Weather, theirs: Weather) -> Weather {
  Weather {
    wind: merged(seen.wind, ours.wind, theirs.wind),
    waves: merged(seen.waves, ours.waves, theirs.waves),
  }
}

fn merged_limit(seen: Limit, ours: Limit, theirs: Limit) -> Limit {
  Limit {
    wind: merged(seen.wind, ours.wind, theirs.wind),
    waves: merged(seen.waves, ours.waves, theirs.waves),
  }
}

pub fn merged_boat(seen: Boat, ours: Boat, theirs: Boat) -> Boat {
  var limits = theirs.limits
  for activity in Activity.all {
    limits.set(
      activity,
      merged_limit(seen.limits.of(activity), ours.limits.of(activity), theirs.limits.of(activity)),
    )
  }

  Boat {
    name: merged(seen.name, ours.name, theirs.name),
    knots: merged(seen.knots, ours.knots, theirs.knots),
    limits,
  }
}

pub fn merged_skills(seen: List<Skill>, ours: List<Skill>, theirs: List<Skill>) -> List<Skill> {
  if ours == seen { return theirs }
  Skill.all.filter(skill => merged(seen.has(skill), ours.has(skill), theirs.has(skill)))
}

// Stages have no ids to match them up by, so a job's work counts as one thing.
pub fn merged_job(seen: Job, ours: Job, theirs: Job) -> Job {
  Job {
    id: theirs.id,
    title: merged(seen.title, ours.title, theirs.title),
    turbine: merged(seen.turbine, ours.turbine, theirs.turbine),
    miles: merged(seen.miles, ours.miles, theirs.miles),
    percent_lost: merged(seen.percent_lost, ours.percent_lost, theirs.percent_lost),
    hands: merged(seen.hands, ours.hands, theirs.hands),
    skills: merged_skills(seen.skills, ours.skills, theirs.skills),
    work: merged(seen.work, ours.work, theirs.work),
    is_left_out: merged(seen.is_left_out, ours.is_left_out, theirs.is_left_out),
  }
}
