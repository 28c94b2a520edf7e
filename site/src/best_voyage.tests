import random
import ./candidates { candidates_of }
import ./helpers { Sky, conditions_of, conditions_with, job_with, setup_for }
import ./job { Holders, Job, Skill }
import ./limits { Activity }
import ./plan { Stage }
import ./shortlist { shortlist }

fn best_of(jobs: [Job], setup: Setup) -> Voyage? {
  candidates = candidates_of(shortlist(jobs, setup))
  if candidates.is_empty() { return none }
  best_voyage(candidates, setup, none) catch _ { panic("it has no limit") }
}

fn ids_in(jobs: [Job], marks: Str) -> List<Int> {
  best_of(jobs, setup_for(conditions_of(marks)))?.jobs().map(job => job.id) else []
}

test "two lesser jobs are chosen over the best one, if they save more together" {
  jobs = [
    job_with(1, :inside, 16),
    job_with(2, :inside, 4, percent_lost: 60),
    job_with(3, :inside, 4, percent_lost: 60),
  ]
  expect ids_in(jobs, ".......") == [2, 3]
  expect ids_in(jobs[..2], ".......") == [1]
}

test "a day has no more than four jobs, and of those that tie it takes the quickest" {
  jobs = List.filled_by(6, i => job_with(i + 1, :inside, if i == 1 or i == 3 { 2 } else { 1 }))
  expect ids_in(jobs, "................") == [1, 3, 5, 6]
}

test "two jobs at one turbine aren't both taken, whatever the capitals" {
  (one, other) = each(("a01", "A01"), ("Øst 1", "øST 1"))
  jobs = [
    Job { ..job_with(1, :inside, 2), turbine: one },
    Job { ..job_with(2, :inside, 2, percent_lost: 90), turbine: other },
    job_with(3, :inside, 2, percent_lost: 50),
  ]
  expect ids_in(jobs, "............") == [1, 3]
}

test "the candidates are the first twenty that save something and aren't left out" {
  var jobs = List.filled_by(22, i => job_with(i + 1, :inside, 4, percent_lost: 100 - i))
  jobs[0].is_left_out = true
  setup = setup_for(conditions_of("...."))
  expect candidates_of(shortlist(jobs, setup)).map(choice => choice.job.id)
    == List.filled_by(20, i => i + 2)
  expect ids_in([job_with(1, :inside, 4, percent_lost: 1)], "....").is_empty()
}

test "of the sailing times that tie, the day takes the one that stands the worst weather" {
  var conditions = conditions_of("..........")
  conditions.forecast.hours[7].wind = 14.9
  voyage = best_of([job_with(1, :inside, 4), job_with(2, :inside, 4)], setup_for(conditions))
  expect voyage?.departure() == 28
}

test "a search that's allowed too few steps gives up, and doesn't settle for less" {
  setup = setup_for(conditions_of("........"))
  candidates = shortlist([job_with(1, :inside, 4), job_with(2, :inside, 4)], setup)
  expect best_voyage(candidates, setup, 1) fails TooLong {}
}

// A slow model of README.md's rules for the day, which shares no code with the search. It follows
// every state that the boat and the teams could be in, as the boat waits, sails or makes a
// transfer. `at` is the job whose turbine it's at.
type TeamState = unbegun | aboard(stage: Int, done: Int) | fetched
data State { at: Int, teams: List<TeamState> }

// How things stand at the end of these quarters, unless the weather is too much for someone.
fn model_wait(state: State, start: Int, length: Int, jobs: [Job], setup: Setup) -> State? {
  var next = copy state
  for quarter in start..start + length {
    if quarter >= setup.shift.end * 4 { return none }
    (weather, limits) = (setup.forecast.hours[quarter / 4], setup.boat.limits)
    if not limits.sailing.allows(weather) { return none }
    for i, job in jobs {
      :aboard(at, done) = copy next.teams[i] else continue
      if not limits.leaving.allows(weather) { return none }
      stage = job.work.get(at) else continue
      next.teams[i] = if not limits.of(stage.activity).allows(weather) {
        :aboard(at, if stage.can_pause { done } else { 0 })
      } else if done + 1 == stage.length {
        :aboard(at + 1, 0)
      } else {
        :aboard(at, done + 1)
      }
    }
  }

  next
}

fn model_transfer(state: State, start: Int, jobs: [Job], setup: Setup) -> State? {
  job = jobs[state.at]
  var next = try model_wait(state, start, 2, jobs, setup)
  if state.teams[state.at] == :aboard(job.work.size, 0) {
    next.teams[state.at] = :fetched
    return next
  }

  var begun = List<Job>(), out: List<Job> = [job]
  for i, team in state.teams {
    if team != :unbegun { begun.push(jobs[i]) }
    if team is :aboard(_, _) { out.push(jobs[i]) }
  }

  can_climb = begun.size < 4
    and begun.all(other => other.turbine.upper_ascii() != job.turbine.upper_ascii())
    and [start, start + 1].all(
      quarter => setup.boat.limits.climbing.allows(setup.forecast.hours[quarter / 4])
    )
    and out.sum(other => Int(other.hands)) <= setup.crew.hands
    and job.skills.all(
      skill => out.count(other => other.skills.has(skill)) <= setup.crew.holders.of(skill)
    )
  if not can_climb { return none }
  next.teams[state.at] = :aboard(0, 0)
  next
}

// The most that a day saves, and the least time at sea in which it does.
fn model_best(jobs: [Job], setup: Setup) -> (Int, Int)? {
  // For each quarter, the states that can be reached by then, each with its latest sailing time.
  var reached = List.filled_by(97, _ => Map<State, Int>()), days = List<(Int, Int)>()
  for now in setup.shift.start * 4..setup.shift.end * 4 {
    var moves = List<(State?, Int, Int)>()
    for at, job in jobs {
      length = (job.miles * 4).ceil_div(setup.boat.knots)
      state = State { at, teams: List.filled(jobs.size, TeamState.unbegun) }
      moves.push((model_wait(state, now, length, jobs, setup), length, now))
    }

    for state, sailed in reached[now] {
      moves.push((model_wait(state, now, 1, jobs, setup), 1, sailed))
      moves.push((model_transfer(state, now, jobs, setup), 2, sailed))
      for at, job in jobs {
        miles = (job.miles - jobs[state.at].miles).abs() + setup.miles_across
        length = (miles * 4).ceil_div(setup.boat.knots)
        moves.push((model_wait(State { ..state, at }, now, length, jobs, setup), length, sailed))
      }

      length = (jobs[state.at].miles * 4).ceil_div(setup.boat.knots)
      if state.teams.has(:fetched)
          and not state.teams.any(team => team is :aboard(_, _))
          and model_wait(state, now, length, jobs, setup) is not none {
        var kwh = 0
        for i, job in jobs {
          if state.teams[i] == :fetched { kwh += job.kwh_saved(setup.days_to_next) }
        }

        days.push((kwh, now + length - sailed))
      }
    }

    for (next, length, sailed) in moves {
      edit latest = reached[now + length].get_or_insert(next else continue, sailed)
      latest = max(latest, sailed)
    }
  }

  days.max_by(((kwh, length)) => (kwh, -length))
}

// Generated numbers are mostly small or extreme, so a seed picks from what's likely to matter.
fn random_job(id: Int, edit rng: random.Rng) -> Job {
  work = List.filled_by(1 + rng.below(2), _ => Stage {
    name: "Work",
    activity: [Activity.inside, Activity.lifting][rng.below(2)],
    length: 1 + rng.below(4),
    can_pause: rng.below(2) == 0,
  })

  Job {
    ..job_with(id, :inside, 1, percent_lost: [100, 100, 60, 35][rng.below(4)]),
    turbine: if rng.below(8) == 0 { "a01" } else { "A0{id}" },
    miles: 3 + rng.below(12),
    hands: 2 + rng.below(2),
    skills: [Skill.mechanical, Skill.rigging].filter(_ => rng.below(2) == 0),
    work,
  }
}

test "the day saves as much, in as little time, as the best that a slow model finds" (seed: u64) {
  set_time_limit(5m)
  var rng = random.new(seed)
  skies = List.filled_by(5 + rng.below(6), _ => Sky.all.get(rng.below(14)) else Sky.calm)
  jobs = List.filled_by(5, i => random_job(i + 1, edit rng))
  var setup = setup_for(conditions_with(skies))
  setup.miles_across = 1 + rng.below(7)
  setup.crew.hands = 3 + rng.below(6)
  setup.crew.skills = [:mechanical, :rigging]
  setup.crew.holders = Holders { mechanical: 1 + rng.below(3), rigging: 1 + rng.below(2) }
  expect best_of(jobs, setup).map(voyage => (voyage.kwh_saved(5), voyage.time_at_sea()))
    == model_best(jobs, setup)
}
