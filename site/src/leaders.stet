// Finds the sets of candidates that save the most. A voyage that can't be done can't be with
// another job added either, so sets are built up from the best job, and given up as soon as they
// fail or can't catch up.
import ./candidates { are_listed, is_among }
import ./departures { any_timetable }
import ./errand { Errand }
import ./ferry { a_voyage_is_a_rival, as_rival }
import ./job { Job }
import ./plan { is_safe }
import ./setup { Setup }
import ./shortlist { Choice, is_best }
import ./sums { part_is_no_more }
import ./voyage { Voyage, is_safe_voyage, max_teams, turbine_key }

// The search has taken more steps than it was allowed.
pub data TooLong {}

// A candidate, with what the search needs of it worked out once.
pub data Entry { choice: Frozen<Choice>, turbine: Text, errand: Errand }

spec fn Entry.is_valid(self, setup: Setup) -> Bool {
  job = @choice.job
  @turbine == turbine_key(job)
    and @errand.is_for(job, setup)
    and setup.crew.can_do(job)
    and 0 < @choice.kwh_saved == job.worth(setup.days_to_next)
    and is_safe(@choice.plan, setup.trip(job), setup.conditions())
    and is_best(@choice.plan, setup.trip(job), setup.conditions())
}

pub fn errands_of(picks: [Entry]) -> List<Errand> { picks.map(entry => entry.errand) }
pub fn jobs_of(picks: [Entry]) -> List<Job> { picks.map(entry => entry.choice.job) }

pub spec fn kwh_of(picks: [Entry]) -> Int { picks.sum(entry => entry.choice.kwh_saved) }

// These are no more than a voyage's worth of the candidates, at different turbines.
pub spec fn are_picks(picks: [Entry], candidates: [Choice], setup: Setup) -> Bool {
  picks.size <= max_teams
    and every entry in picks { entry.is_valid(setup) and candidates.has(entry.choice) }
    and every j in 0..picks.size {
      every i in 0..j { picks[i].turbine != picks[j].turbine }
    }
}

// It's a safe voyage that does these jobs, and perhaps others.
pub spec fn includes(voyage: Voyage, picks: [Entry], setup: Setup) -> Bool {
  is_safe_voyage(voyage, setup) and every entry in picks { voyage.does(entry.choice.job) }
}

pub proof fn has_to_be_matched(voyage: Voyage, picks: [Entry], candidates: [Choice], setup: Setup) {
  require are_picks(picks, candidates, setup) and picks.size > 0 and includes(voyage, picks, setup)
  claim as_rival(voyage, jobs_of(picks)).is_safe(errands_of(picks), setup)

  a_voyage_is_a_rival(voyage, jobs_of(picks), errands_of(picks), setup)
}

fn fit_a_voyage(picks: [Entry], candidates: [Choice], setup: Setup, edit steps: Int) -> Bool {
  proved require are_picks(picks, candidates, setup) and picks.size > 0
  claim every other: Voyage {
    if includes(other, picks, setup) { result }
  }

  errands = errands_of(picks)
  prove every other: Voyage {
    if includes(other, picks, setup) { as_rival(other, jobs_of(picks)).is_safe(errands, setup) }
  } by {
    has_to_be_matched(other, picks, candidates, setup)
  }

  any_timetable(errands, setup, edit steps) is not none
}

// The sets of candidates that save the most, of those that have been found to fit into a voyage.
pub data Leaders { kwh: Int = 0, sets: List<List<Entry>> = [] }

fn Leaders.offer(edit self, picks: [Entry], kwh: Int) {
  if kwh > @kwh { self = Leaders { kwh } }
  if kwh == @kwh { @sets.push(picks) }
}

pub spec fn Leaders.are_valid(self, candidates: [Choice], setup: Setup) -> Bool {
  every picks in @sets {
    picks.size > 0 and are_picks(picks, candidates, setup) and kwh_of(picks) == @kwh
  }
}

spec fn Leaders.improve_on(self, earlier: Leaders) -> Bool {
  @kwh > earlier.kwh
    or (@kwh == earlier.kwh
      and earlier.sets.size <= @sets.size
      and every i, picks in earlier.sets { identical(@sets[i], picks) })
}

// They save more than `kwh`, or they save just that with jobs that the voyage does.
pub spec fn Leaders.match_up_to(self, voyage: Voyage, kwh: Int, setup: Setup) -> Bool {
  @kwh > kwh or (@kwh == kwh and any picks in @sets { includes(voyage, picks, setup) })
}

spec fn count_done(entries: [Entry], voyage: Voyage) -> Int {
  entries.sum(entry => if voyage.does(entry.choice.job) { 1 } else { 0 })
}

spec fn kwh_done(entries: [Entry], voyage: Voyage) -> Int {
  entries.sum(entry => if voyage.does(entry.choice.job) { entry.choice.kwh_saved } else { 0 })
}

proof fn none_saves_more_than(most: Int, entries: [Entry], voyage: Voyage) {
  require most >= 0 and every entry in entries { entry.choice.kwh_saved <= most }
  claim count_done(entries, voyage) >= 0
  claim every count in 0..=max_teams {
    if count_done(entries, voyage) <= count { kwh_done(entries, voyage) <= count * most }
  }

  if entries.size > 0 { none_saves_more_than(most, entries[1..], voyage) }
}

// Tries each way of adding some of `rest` to `picks`, which save `kwh`.
fn extend(
  picks: [Entry],
  kwh: Int,
  rest: [Entry],
  candidates: [Choice],
  setup: Setup,
  patience: Int?,
  edit leaders: Leaders,
  edit steps: Int,
) fails TooLong {
  proved require are_picks(picks, candidates, setup) and kwh == kwh_of(picks)
  proved require leaders.are_valid(candidates, setup)
  proved require every entry in rest { entry.is_valid(setup) and candidates.has(entry.choice) }
  proved require every entry in rest {
    every pick in picks { pick.choice.job.id != entry.choice.job.id }
  }

  proved require every j in 0..rest.size {
    every i in 0..j {
      rest[i].choice.job.id != rest[j].choice.job.id
        and rest[i].choice.kwh_saved >= rest[j].choice.kwh_saved
    }
  }

  claim if patience is none { succeeds }
  claim if succeeds {
    leaders.are_valid(candidates, setup) and leaders.improve_on(old leaders)
  }

  claim every other: Voyage {
    if succeeds
        and includes(other, picks, setup)
        and 0 < count_done(rest, other) <= max_teams - picks.size {
      leaders.match_up_to(other, kwh + kwh_done(rest, other), setup)
    }
  }

  next = rest.first() else return
  prove every other: Voyage {
    count_done(rest[1..], other) >= 0
      and (if count_done(rest[1..], other) == 0 { kwh_done(rest[1..], other) == 0 })
      and if count_done(rest, other) <= max_teams - picks.size {
        kwh_done(rest, other) <= (max_teams - picks.size) * next.choice.kwh_saved
      }
  } by {
    none_saves_more_than(next.choice.kwh_saved, rest, other)
    none_saves_more_than(next.choice.kwh_saved, rest[1..], other)
  }

  if picks.size == max_teams
      or kwh + (max_teams - picks.size) * next.choice.kwh_saved < leaders.kwh {
    return
  }

  if patience is some(most) and steps > most { fail TooLong {} }

  // First come the sets that have `next`, and then those that don't.
  (more, more_kwh, others) = (picks + [next], kwh + next.choice.kwh_saved, rest[1..])
  prove every other: Voyage {
    if includes(other, picks, setup) and other.does(next.choice.job) {
      includes(other, more, setup)
        and count_done(rest, other) == count_done(others, other) + 1
        and kwh + kwh_done(rest, other) == more_kwh + kwh_done(others, other)
        and every pick in picks { pick.turbine != next.turbine }
    }
  }

  if picks.all(pick => pick.turbine != next.turbine)
      and fit_a_voyage(more, candidates, setup, edit steps) {
    leaders.offer(more, more_kwh)
    prove every other: Voyage {
      if includes(other, more, setup) { leaders.match_up_to(other, more_kwh, setup) }
    }

    extend(more, more_kwh, others, candidates, setup, patience, edit leaders, edit steps)
  }

  prove every other: Voyage {
    if includes(other, picks, setup)
        and other.does(next.choice.job)
        and count_done(rest, other) <= max_teams - picks.size {
      leaders.match_up_to(other, kwh + kwh_done(rest, other), setup)
    }
  }

  extend(picks, kwh, others, candidates, setup, patience, edit leaders, edit steps)
}

proof fn a_voyage_is_counted_in_full(
  voyage: Voyage,
  entries: [Entry],
  candidates: [Choice],
  setup: Setup,
) {
  require is_safe_voyage(voyage, setup)
    and is_among(voyage, candidates)
    and are_listed(candidates, setup)
  require entries.size == candidates.size
    and every i, entry in entries { entry.choice == candidates[i] and entry.choice.kwh_saved > 0 }
  claim 0 < count_done(entries, voyage) <= max_teams
  claim voyage.worth(setup.days_to_next) <= kwh_done(entries, voyage)

  days = setup.days_to_next
  jobs = voyage.teams.map(team => team.job)
  all = entries.map(entry => entry.choice.job)
  done = all.filter(job => voyage.does(job))
  prove every job in jobs { done.has(job) }
  part_is_no_more(done, jobs, _ => 1)
  part_is_no_more(jobs, done, job => job.worth(days))
}

pub fn leaders_of(candidates: [Choice], setup: Setup, patience: Int?, edit steps: Int) -> Leaders
    fails TooLong {
  proved require are_listed(candidates, setup)
    and every choice in candidates { choice.kwh_saved > 0 }
  claim if patience is none { succeeds }
  claim if succeeds { result.are_valid(candidates, setup) }
  claim every other: Voyage {
    if succeeds and is_safe_voyage(other, setup) and is_among(other, candidates) {
      result.match_up_to(other, other.worth(setup.days_to_next), setup)
    }
  }

  entries = candidates.map(choice => Entry {
    choice: Frozen.of(choice),
    turbine: turbine_key(choice.job),
    errand: Errand(choice.job, setup),
  })

  prove every other: Voyage {
    if is_safe_voyage(other, setup) and is_among(other, candidates) {
      0 < count_done(entries, other) <= max_teams
        and other.worth(setup.days_to_next) <= kwh_done(entries, other)
    }
  } by {
    a_voyage_is_counted_in_full(other, entries, candidates, setup)
  }

  var leaders = Leaders {}
  extend([], 0, entries, candidates, setup, patience, edit leaders, edit steps)
  leaders
}
