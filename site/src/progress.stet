// How the teams stand partway through the boat's calls, and what one more call can make of that.
// Each is made as early as it can be, which leaves the most room for the rest.
import ./clock { quarters_in_day }
import ./errand { Errand }
import ./job { Crew, transfer_length }
import ./setup { Setup }
import ./sums { gains_at_most }
import ./timetable { Rival, Visit, in_use }
import ./voyage { Need, are_apart }

pub type Phase = in_boat | out | fetched

// A call that has been made has its time here, and any other has the soonest that it could be.
// `last` is the latest that the team could start leaving.
pub type Progress {
  pub readonly phase: Phase,
  pub readonly climb: Int,
  pub readonly leave: Int,
  pub readonly last: Int,
}
  claim 0 <= @climb and @climb + transfer_length <= @leave <= @last <= quarters_in_day

// The boat has time between the calls that it has made for this team, and all of the other's.
spec fn Progress.leaves_time_for(self, other: Progress, hop: Int) -> Bool {
  (@phase == :in_boat or other.is_clear_of(@climb, hop))
    and (@phase != :fetched or other.is_clear_of(@leave, hop))
}

spec fn Progress.is_clear_of(self, call: Int, hop: Int) -> Bool {
  match @phase {
    :in_boat => call + transfer_length + hop <= @climb
    :out => are_apart(call, @climb, hop) and call + transfer_length + hop <= @leave
    :fetched => are_apart(call, @climb, hop) and are_apart(call, @leave, hop)
  }
}

// A team that hasn't been fetched counts as out for good.
spec fn Progress.takes(self, errand: Errand, need: Need, quarter: Int) -> Int {
  is_out = @phase != :in_boat
    and @climb <= quarter
    and (@phase == :out or quarter < @leave + transfer_length)
  if is_out { need.of_team(errand.hands, errand.skills) } else { 0 }
}

pub spec fn taken(teams: [Progress], errands: [Errand], need: Need, quarter: Int) -> Int {
  range_list(0, errands.size).sum(i => teams[i].takes(errands[i], need, quarter))
}

// The calls that have been made break no rule.
pub spec fn are_sound(teams: [Progress], departure: Int, errands: [Errand], setup: Setup) -> Bool {
  teams.size == errands.size
    and every i, team in teams {
      departure + errands[i].passage <= team.climb and errands[i].offers(team.climb, team.last)
    }
    and every i in 0..errands.size {
      every j in 0..errands.size {
        i == j or teams[i].leaves_time_for(teams[j], setup.hop(errands[i].miles, errands[j].miles))
      }
    }
    and every need: Need {
      every quarter: Int {
        taken(teams, errands, need, quarter) <= need.in_crew(setup.crew)
      }
    }
}

pub spec fn Progress.keeps_up_with(self, visit: Visit) -> Bool {
  @climb <= visit.climb
    and @leave <= visit.leave
    and (visit.leave <= @last or (@phase == :in_boat and @last < visit.climb))
}

// The calls so far are the rival's first ones, and none is later than the rival makes it.
pub spec fn keep_up(teams: [Progress], rival: Rival) -> Bool {
  teams.size == rival.visits.size
    and every i, team in teams { team.keeps_up_with(rival.visits[i]) }
    and every i in 0..teams.size {
      every j in 0..teams.size {
        if teams[i].phase == :out and teams[j].phase == :in_boat {
          rival.visits[i].climb <= rival.visits[j].climb
        }
      }
    }
}

// When the rival makes the call that this team is waiting for.
spec fn Progress.due(self, visit: Visit) -> Int {
  if @phase == :in_boat { visit.climb } else { visit.leave }
}

// Of the calls that are left, the rival makes the one for the team at `at` first.
spec fn is_next(at: Int, teams: [Progress], rival: Rival) -> Bool {
  0 <= at < teams.size and teams[at].phase != :fetched and every i, team in teams {
    team.phase == :fetched or teams[at].due(rival.visits[at]) <= team.due(rival.visits[i])
  }
}

// The same among the first `count` teams, or -1 if they've all been fetched.
pub spec fn next_among(count: Int, teams: [Progress], rival: Rival) -> Int {
  require 0 <= count <= teams.size and teams.size == rival.visits.size
  claim result == -1 or (0 <= result < count and teams[result].phase != :fetched)
  claim every i in 0..count {
    teams[i].phase == :fetched
      or (result >= 0 and teams[result].due(rival.visits[result]) <= teams[i].due(rival.visits[i]))
  }

  if count == 0 { return -1 }
  (first, at) = (next_among(count - 1, teams, rival), count - 1)
  if teams[at].phase == :fetched { return first }
  if first >= 0 and teams[first].due(rival.visits[first]) <= teams[at].due(rival.visits[at]) {
    first
  } else {
    at
  }
}

pub fn waiting_for(errand: Errand, arrival: Int) -> Progress? {
  claim if result is some(team) {
    team.phase == :in_boat and arrival <= team.climb and errand.offers(team.climb, team.last)
  }

  claim every visit: Visit {
    if errand.covers(visit.climb, visit.leave) and 0 <= arrival <= visit.climb {
      result is some(team) and team.keeps_up_with(visit)
    }
  }

  stay = try errand.first_stay(arrival)
  Progress { phase: :in_boat, climb: stay.climb, leave: stay.ready, last: stay.last }
}

// What's left of a team's chances if the boat can't be with it before `arrival`.
fn Progress.held_until(self, arrival: Int, errand: Errand) -> Progress? {
  match @phase {
    :in_boat => if arrival <= @climb { self } else { waiting_for(errand, arrival) }
    :out => if arrival > @last { none } else { Progress { ..self, leave: max(@leave, arrival) } }
    :fetched => self
  }
}

pub fn home_after(leave: Int, errand: Errand) -> Int { leave + transfer_length + errand.passage }

// When the call that has just been made for this team ends.
fn Progress.free(self) -> Int {
  (if @phase == :out { @climb } else { @leave }) + transfer_length
}

// `next` is `teams`, with the one at `at` now as `called`, and the others held until the boat is
// free.
spec fn follow_call(
  next: [Progress],
  teams: [Progress],
  at: Size,
  called: Progress,
  errands: [Errand],
  setup: Setup,
) -> Bool {
  every i, team in next {
    if i == at {
      team == called
    } else {
      teams[i].held_until(
        called.free() + setup.hop(errands[at].miles, errands[i].miles),
        errands[i],
      ) == team
    }
  }
}

// `called` is what the next call makes of `team`.
spec fn Progress.is_step_from(self, team: Progress) -> Bool {
  match team.phase {
    :in_boat => @phase == :out and team.climb <= @climb
    :out => self == Progress { ..team, phase: :fetched }
    :fetched => false
  }
}

// How things stand once the boat has made the call that leaves the team at `at` as `called`.
fn after_call(
  teams: [Progress],
  at: Size,
  called: Progress,
  errands: [Errand],
  setup: Setup,
  home_by: Int,
) -> List<Progress>? {
  proved require teams.size == errands.size and at < teams.size and called.is_step_from(teams[at])
  claim if result is some(next) {
    next.size == teams.size and follow_call(next, teams, at, called, errands, setup)
  }

  claim every rival: Rival {
    if is_followed(rival, teams, errands, setup, home_by)
        and is_next(at, teams, rival)
        and called.climb <= rival.visits[at].climb
        and called.leave <= rival.visits[at].leave {
      result is some(next) and (rival.visits[at].leave > called.last or keep_up(next, rival))
    }
  }

  var next = List<Progress>()
  for i, errand in errands {
    invariant next.size == i and follow_call(next, teams, at, called, errands, setup)
    invariant every rival: Rival {
      if is_followed(rival, teams, errands, setup, home_by)
          and is_next(at, teams, rival)
          and called.climb <= rival.visits[at].climb
          and called.leave <= rival.visits[at].leave {
        every j in 0..i { j == at or next[j].keeps_up_with(rival.visits[j]) }
      }
    }

    team = if i == at {
      called
    } else {
      try teams[i].held_until(called.free() + setup.hop(errands[at].miles, errand.miles), errand)
    }

    if home_after(team.leave, errand) > home_by { return none }
    next.push(team)
  }

  next
}

pub spec fn is_followed(
  rival: Rival,
  teams: [Progress],
  errands: [Errand],
  setup: Setup,
  home_by: Int,
) -> Bool {
  rival.works(errands, setup) and rival.home <= home_by and keep_up(teams, rival)
}

spec fn Progress.takes_now(self, errand: Errand, need: Need) -> Int {
  if @phase == :out { need.of_team(errand.hands, errand.skills) } else { 0 }
}

// What the first `count` teams have of the crew, as things stand.
spec fn taken_now(count: Int, teams: [Progress], errands: [Errand], need: Need) -> Int {
  range_list(0, count).sum(i => teams[i].takes_now(errands[i], need))
}

spec fn has_enough(
  need: Need,
  errand: Errand,
  teams: [Progress],
  errands: [Errand],
  crew: Crew,
) -> Bool {
  needed = need.of_team(errand.hands, errand.skills)
  needed == 0 or needed + taken_now(errands.size, teams, errands, need) <= need.in_crew(crew)
}

// There are enough people in the boat, with the right skills, for this errand's team.
fn can_spare(errand: Errand, teams: [Progress], errands: [Errand], crew: Crew) -> Bool {
  proved require teams.size == errands.size
  claim result == every need: Need { has_enough(need, errand, teams, errands, crew) }

  var hands = Int(errand.hands)
  for i, team in teams {
    invariant hands == errand.hands + taken_now(i, teams, errands, :hands)

    if team.phase == :out { hands += errands[i].hands }
  }

  if hands > crew.hands { return false }
  for at, skill in errand.skills {
    invariant every earlier in errand.skills[..at] {
      has_enough(:holders(earlier), errand, teams, errands, crew)
    }

    var holders = 1
    for i, team in teams {
      invariant holders == 1 + taken_now(i, teams, errands, :holders(skill))

      if team.phase == :out and errands[i].skills.has(skill) { holders += 1 }
    }

    if holders > crew.holders.of(skill) { return false }
  }

  true
}

// The teams that are out here are out in the rival's timetable too, as it makes its next climb.
proof fn a_rival_has_no_more_to_spare(
  rival: Rival,
  at: Size,
  teams: [Progress],
  errands: [Errand],
  setup: Setup,
  need: Need,
) {
  require rival.works(errands, setup) and keep_up(teams, rival)
  require is_next(at, teams, rival) and teams[at].phase == :in_boat
  claim has_enough(need, errands[at], teams, errands, setup.crew)

  (positions, quarter) = (range_list(0, errands.size), rival.visits[at].climb)
  gains_at_most(
    at,
    -need.of_team(errands[at].hands, errands[at].skills),
    positions.map(i => rival.visits[i].takes(errands[i], need, quarter)),
    positions.map(i => teams[i].takes_now(errands[i], need)),
  )
  prove in_use(rival.visits, errands, need, quarter) <= need.in_crew(setup.crew)
}

proof fn a_call_takes_no_more_than_is_spare(
  next: [Progress],
  teams: [Progress],
  at: Size,
  called: Progress,
  departure: Int,
  errands: [Errand],
  setup: Setup,
  need: Need,
  quarter: Int,
) {
  require are_sound(teams, departure, errands, setup)
    and at < teams.size
    and called.is_step_from(teams[at])
  require next.size == teams.size and follow_call(next, teams, at, called, errands, setup)
  require called.phase == :fetched or has_enough(need, errands[at], teams, errands, setup.crew)
  claim taken(next, errands, need, quarter) <= need.in_crew(setup.crew)

  needed = need.of_team(errands[at].hands, errands[at].skills)
  positions = range_list(0, errands.size)
  after = positions.map(i => next[i].takes(errands[i], need, quarter))
  if called.phase == :out and needed > 0 and called.climb <= quarter {
    gains_at_most(at, needed, positions.map(i => teams[i].takes_now(errands[i], need)), after)
  } else {
    gains_at_most(at, 0, positions.map(i => teams[i].takes(errands[i], need, quarter)), after)
  }
}

proof fn a_call_is_sound(
  next: [Progress],
  teams: [Progress],
  at: Size,
  called: Progress,
  departure: Int,
  errands: [Errand],
  setup: Setup,
) {
  require are_sound(teams, departure, errands, setup)
    and at < teams.size
    and called.is_step_from(teams[at])
  require next.size == teams.size and follow_call(next, teams, at, called, errands, setup)
  require errands[at].offers(called.climb, called.last)
  require called.phase == :fetched or can_spare(errands[at], teams, errands, setup.crew)
  claim are_sound(next, departure, errands, setup)

  prove every need: Need {
    every quarter: Int {
      taken(next, errands, need, quarter) <= need.in_crew(setup.crew)
    }
  } by {
    a_call_takes_no_more_than_is_spare(
      next, teams, at, called, departure, errands, setup, need, quarter,
    )
  }
}

// The search's branches for the team at `at`: each way that things could stand after its next call.
pub fn branches_for(
  at: Size,
  teams: [Progress],
  departure: Int,
  errands: [Errand],
  setup: Setup,
  home_by: Int,
) -> List<List<Progress>> {
  proved require are_sound(teams, departure, errands, setup) and at < teams.size
  claim every next in result { are_sound(next, departure, errands, setup) }
  claim every rival: Rival {
    if is_followed(rival, teams, errands, setup, home_by) and is_next(at, teams, rival) {
      any next in result { keep_up(next, rival) }
    }
  }

  team = teams[at]
  if team.phase == :fetched { return [] }
  if team.phase == :out {
    fetched = Progress { ..team, phase: :fetched }
    next = after_call(teams, at, fetched, errands, setup, home_by) else return []
    proof a_call_is_sound(next, teams, at, fetched, departure, errands, setup)
    return [next]
  }

  prove every rival: Rival {
    every need: Need {
      if is_followed(rival, teams, errands, setup, home_by) and is_next(at, teams, rival) {
        has_enough(need, errands[at], teams, errands, setup.crew)
      }
    }
  } by {
    a_rival_has_no_more_to_spare(rival, at, teams, errands, setup, need)
  }

  if not can_spare(errands[at], teams, errands, setup.crew) { return [] }

  // A stay has to fit into one spell of weather that the team could leave in, so each is tried.
  var branches = List<List<Progress>>(), waiting = team
  loop {
    invariant every rival: Rival {
      if is_followed(rival, teams, errands, setup, home_by) and is_next(at, teams, rival) {
        waiting.keeps_up_with(rival.visits[at]) or any next in branches { keep_up(next, rival) }
      }
    }

    aboard = Progress { ..waiting, phase: :out }
    next = after_call(teams, at, aboard, errands, setup, home_by) else break
    proof a_call_is_sound(next, teams, at, aboard, departure, errands, setup)
    branches.push(next)
    waiting = waiting_for(errands[at], waiting.last + 1) else break
  }

  branches
}
