// Chooses the day's jobs. A day that can't be done can't be with another job added either, so sets
// of jobs are built up from the best, and given up as soon as they fail or can't catch up.
import ./clock { quarters_in_day }
import ./departures { any_timetable, shortest_timetable }
import ./errand { Errand }
import ./ferry { shortest_voyage, voyage_by }
import ./setup { Setup }
import ./shortlist { Choice }
import ./timetable { Timetable }
import ./voyage { Team, Voyage, max_teams, turbine_key }
import ./weather { max_worsening }

pub const max_candidates = 20

pub fn is_wanted(choice: Choice) -> Bool { choice.kwh_saved > 0 and not choice.job.is_left_out }

// `choices` are in their ranked order.
pub fn candidates_of(choices: [Choice]) -> List<Choice> {
  var wanted = choices.filter(is_wanted)
  wanted.truncate(max_candidates)
  wanted
}

pub fn has_too_many(choices: [Choice]) -> Bool { choices.count(is_wanted) > max_candidates }

// The search has taken more steps than it was allowed.
pub data TooLong {}

// What the search needs of each candidate, by its position.
data Pool { kwh: List<Int>, turbines: List<Text>, errands: List<Errand> }

fn Pool.errands_at(self, picks: [Size]) -> List<Errand> { picks.map(at => @errands[at]) }

// The sets of candidates that save the most, of those that have been found to fit into a day.
data Leaders { kwh: Int = 0, sets: List<List<Size>> = [] }

fn Leaders.offer(edit self, picks: [Size], kwh: Int) {
  if kwh > @kwh { self = Leaders { kwh } }
  if kwh == @kwh { @sets.push(picks) }
}

// Tries each way of adding candidates, from the position `next` on, to `picks`, which save `kwh`.
fn extend(
  picks: [Size],
  kwh: Int,
  next: Size,
  pool: Pool,
  setup: Setup,
  patience: Int?,
  edit leaders: Leaders,
  edit steps: Int,
) fails TooLong {
  if picks.size == max_teams or next == pool.kwh.size { return }
  if kwh + (max_teams - picks.size) * pool.kwh[next] < leaders.kwh { return }
  if patience is some(most) and steps > most { fail TooLong {} }

  more = picks + [next]
  if picks.all(at => pool.turbines[at] != pool.turbines[next])
      and any_timetable(pool.errands_at(more), setup, edit steps) is not none {
    leaders.offer(more, kwh + pool.kwh[next])
    extend(more, kwh + pool.kwh[next], next + 1, pool, setup, patience, edit leaders, edit steps)
  }

  extend(picks, kwh, next + 1, pool, setup, patience, edit leaders, edit steps)
}

// The safe day that saves the most, and of those the one with the least time at sea. It takes no
// more than about `patience` steps, if that's given.
pub fn best_voyage(candidates: [Choice], setup: Setup, patience: Int?) -> Voyage fails TooLong {
  pool = Pool {
    kwh: candidates.map(choice => choice.kwh_saved),
    turbines: candidates.map(choice => turbine_key(choice.job)),
    errands: candidates.map(choice => Errand(choice.job, setup)),
  }

  var leaders = Leaders {}, steps = 0
  extend([], 0, 0, pool, setup, patience, edit leaders, edit steps)

  var best: (List<Size>, Timetable)? = none, shortest = quarters_in_day + 1
  for picks in leaders.sets {
    if patience is some(most) and steps > most { fail TooLong {} }
    found = shortest_timetable(pool.errands_at(picks), shortest, setup, edit steps) else continue
    shortest = found.home - found.departure
    best = (picks, found)
  }

  (chosen, timetable) = best else panic("a candidate fits into a day by itself")
  if chosen is [only] {
    return Voyage { teams: [Team { job: candidates[only].job, plan: candidates[only].plan }] }
  }

  sturdiest(voyage_by(timetable, chosen.map(at => candidates[at].job), setup), setup)
}

// Of the voyages for the same jobs that are no longer, the one that stands the worst weather.
fn sturdiest(voyage: Voyage, setup: Setup) -> Voyage {
  jobs = voyage.jobs()
  var best = copy voyage, holds = 0, breaks = max_worsening + 1
  while breaks - holds > 1 {
    middle = (holds + breaks) / 2
    if shortest_voyage(jobs, voyage.time_at_sea() + 1, setup.worsened(middle)) is some(found) {
      best = found
      holds = middle
    } else {
      breaks = middle
    }
  }

  best
}
