// Chooses the voyage: of the sets of jobs that save the most, the one with the least time at sea.
//
// This is the top of the search. Each level makes one choice, and asks the next whether it works.
//
//   leaders.stet      chooses which jobs to do, and keeps the sets that save the most.
//   departures.stet   chooses when to sail, for one set of jobs.
//   call_order.stet   chooses the order of the boat's calls, for one sailing time.
//   progress.stet     makes one call as early as it can be, and says how the teams then stand.
//
// The lower levels never see a job's stages. Three files lead into them and out again.
//
//   errand.stet       boils a job down to when its team could be dropped off and fetched.
//   timetable.stet    is what they find: when the boat sails, makes each call and is home.
//   ferry.stet        books the stages into a timetable, which makes it a Voyage. It also runs the
//                     lower levels for jobs that are already chosen, as the margins need.
//
// The proofs that nothing is missed go by a `Rival`, which stands for any timetable that works.
// Each level claims to do at least as well as every rival.
import ./candidates { are_listed, is_among }
import ./clock { quarters_in_day }
import ./departures { shortest_timetable }
import ./ferry { as_rival, go_together, shortest_voyage, voyage_by }
import ./job { Job }
import ./leaders {
  Entry, Leaders, TooLong, are_picks, errands_of, has_to_be_matched, includes, jobs_of, kwh_of,
  leaders_of,
}
import ./setup { Setup }
import ./shortlist { Choice }
import ./timetable { Timetable }
import ./voyage { Team, Voyage, is_safe_voyage, safe_in_calmer_weather }
import ./weather { Worsening, max_worsening, worsening_never_calms }

// It's safe, no safe voyage of the candidates is better, and if it has one job then it has that
// job's own plan.
pub spec fn is_best_voyage(voyage: Voyage, candidates: [Choice], setup: Setup) -> Bool {
  opaque
  is_safe_voyage(voyage, setup)
    and is_among(voyage, candidates)
    and every other: Voyage {
      if is_safe_voyage(other, setup) and is_among(other, candidates) {
        voyage.is_as_good_as(other, setup.days_to_next)
      }
    }
    and if voyage.teams is [team] {
      any choice in candidates { choice.job == team.job and choice.plan == team.plan }
    }
}

// It takes no more than about `patience` steps, if that's given.
pub fn best_voyage(candidates: [Choice], setup: Setup, patience: Int?) -> Voyage fails TooLong {
  proved require are_listed(candidates, setup)
    and every choice in candidates { choice.kwh_saved > 0 }
  claim if patience is none { succeeds }
  claim if succeeds { is_best_voyage(result, candidates, setup) }

  var steps = 0
  leaders = leaders_of(candidates, setup, patience, edit steps)
  (picks, timetable) = quickest(leaders, candidates, setup, patience, edit steps)
  voyage_for(picks, timetable, candidates, setup)
}

// Of the leaders, the set that takes the least time at sea.
fn quickest(
  leaders: Leaders,
  candidates: [Choice],
  setup: Setup,
  patience: Int?,
  edit steps: Int,
) -> (List<Entry>, Timetable) fails TooLong {
  proved require leaders.are_valid(candidates, setup)
  claim if patience is none { succeeds }
  claim if succeeds { is_a_leader(leaders, result.0, result.1, candidates, setup) }
  claim every other: Voyage {
    every picks in leaders.sets {
      if succeeds and includes(other, picks, setup) {
        result.1.home - result.1.departure <= other.time_at_sea()
      }
    }
  }

  var best: (List<Entry>, Timetable)? = none, shortest = quarters_in_day + 1
  for at, picks in leaders.sets {
    invariant match best {
      some((chosen, found)) => is_a_leader(leaders, chosen, found, candidates, setup)
        and found.home - found.departure == shortest
      none => shortest == quarters_in_day + 1
    }

    invariant every other: Voyage {
      every k in 0..at {
        if includes(other, leaders.sets[k], setup) { shortest <= other.time_at_sea() }
      }
    }

    if patience is some(most) and steps > most { fail TooLong {} }
    errands = errands_of(picks)
    prove every other: Voyage {
      if includes(other, picks, setup) { as_rival(other, jobs_of(picks)).is_safe(errands, setup) }
    } by {
      has_to_be_matched(other, picks, candidates, setup)
    }

    found = shortest_timetable(errands, shortest, setup, edit steps) else continue
    shortest = found.home - found.departure
    best = (picks, found)
  }

  best else panic("a candidate fits into a voyage by itself")
}

spec fn is_a_leader(
  leaders: Leaders,
  picks: [Entry],
  timetable: Timetable,
  candidates: [Choice],
  setup: Setup,
) -> Bool {
  picks.size > 0
    and are_picks(picks, candidates, setup)
    and kwh_of(picks) == leaders.kwh
    and timetable.is_safe(errands_of(picks), setup)
}

fn voyage_for(picks: [Entry], timetable: Timetable, candidates: [Choice], setup: Setup) -> Voyage {
  proved require picks.size > 0
    and are_picks(picks, candidates, setup)
    and timetable.is_safe(errands_of(picks), setup)
  claim is_safe_voyage(result, setup) and is_among(result, candidates)
  claim result.worth(setup.days_to_next) == kwh_of(picks)
  claim result.time_at_sea() <= timetable.home - timetable.departure
  claim if result.teams is [team] {
    any choice in candidates { choice.job == team.job and choice.plan == team.plan }
  }

  voyage = voyage_by(timetable, jobs_of(picks), errands_of(picks), setup)
  if picks is [only] {
    return Voyage { teams: [Team { job: only.choice.job, plan: only.choice.plan }] }
  }

  sturdiest(voyage, jobs_of(picks), setup)
}

// Of the voyages for the same jobs that are no longer, the one that stands the worst weather.
fn sturdiest(voyage: Voyage, jobs: [Job], setup: Setup) -> Voyage {
  proved require go_together(jobs, setup) and voyage.answers(jobs, none, setup)
  claim result.answers(jobs, none, setup) and result.time_at_sea() <= voyage.time_at_sea()

  var best = copy voyage, holds = 0, breaks = max_worsening + 1
  while breaks - holds > 1 {
    invariant 0 <= holds < breaks <= max_worsening + 1
    invariant best.answers(jobs, none, setup) and best.time_at_sea() <= voyage.time_at_sea()

    middle: Worsening = (holds + breaks) / 2
    if shortest_voyage(jobs, voyage.time_at_sea() + 1, setup.worsened(middle)) is some(found) {
      proof worsening_never_calms(setup.forecast, 0, middle)
      proof safe_in_calmer_weather(found, setup, setup.forecast.worsened(middle))
      best = found
      holds = middle
    } else {
      breaks = middle
    }
  }

  best
}
