// Why a job isn't on the list, in words that tell the lead what would have to change.
import unicode
import ./clock { hours_in_day, length_of, quarters_in_day, time_of }
import ./job { Job, Skill }
import ./plan { Booking, Conditions, Plan, Shift, Stage, is_aboard_for, is_safe, is_sound, is_trip }
import ./room { plan_at }
import ./schedule { allowed_until, book, book_all, deadline_for, next_way_off, plan_from }
import ./setup { Setup, is_possible }

// A trip, as far as it gets. If it's stuck, its next stage had to be done between `ready` and
// `deadline`. That's when the boat has to be home, or sooner if the crew would have no way off.
pub data Attempt {
  departure: Int,
  bookings: List<Booking>,
  ready: Int,
  deadline: Int,
  home_by: Int,
}

pub type Obstacle = skills(List<Skill>) | hands | too_long(quarters: Int) | weather(Attempt)

// This is only for a job that the shortlist has left off.
pub fn obstacle_to(job: Job, setup: Setup) -> Obstacle {
  // Whatever is blamed really is in the way, and the weather only once the rest is in order.
  spec trip = setup.trip(job)
  spec needed = trip.sum(stage => Int(stage.length))
  spec available = (setup.shift.end - setup.shift.start) * 4
  claim match result {
    :skills(missing) => missing.size > 0 and every skill: Skill {
      missing.has(skill) == (job.skills.has(skill) and not setup.crew.skills.has(skill))
    }
    :hands => setup.crew.hands < job.hands
    :too_long(quarters) => quarters == needed and needed > available
    :weather(_) => setup.crew.can_do(job) and needed <= available
  }

  claim if result is :weather(attempt) and not is_possible(job, setup) {
    attempt.bookings.size < trip.size
  }

  lacking = setup.crew.lacks(job)
  if not lacking.is_empty() { return :skills(lacking) }
  if setup.crew.hands < job.hands { return :hands }

  stages = setup.trip(job)
  length = stages.sum(stage => Int(stage.length))
  if length > setup.shift.end_quarter() - setup.shift.first_quarter() { return :too_long(length) }
  :weather(furthest_attempt(stages, setup.conditions()))
}

// The attempt that gets through the most stages, with the most time left. Of those that tie, it's
// the last to sail, which waits the least.
fn furthest_attempt(stages: [Stage], conditions: Conditions) -> Attempt {
  claim result.bookings.size < stages.size or any plan: Plan { is_safe(plan, stages, conditions) }

  var best = attempt_from(conditions.shift.first_quarter(), stages, conditions)
  for departure in conditions.shift.first_quarter() + 1..conditions.shift.end_quarter() {
    attempt = attempt_from(departure, stages, conditions)
    if attempt.reach() >= best.reach() { best = attempt }
  }

  best
}

// The crew is neither drawn nor marked as stuck aboard without a way off. If the attempt is cut
// short before the boat has to be home, that's because it really would have none.
pub spec fn Attempt.ends_with_the_way_off(self, stages: [Stage], conditions: Conditions) -> Bool {
  every i, booking in @bookings {
    if is_aboard_for(i, stages) {
      every quarter in @bookings[1].end()..booking.end() { conditions.allows(:leaving, quarter) }
    }
  }
    and if is_aboard_for(@bookings.size, stages) {
      every quarter in @bookings[1].end()..@deadline { conditions.allows(:leaving, quarter) }
        and (@deadline == @home_by or not conditions.allows(:leaving, @deadline))
    } else {
      @deadline == @home_by
    }
}

// An opened job draws this, and takes its verdict and its briefing from `plan_at`.
pub fn attempt_from(departure: Int, stages: [Stage], conditions: Conditions) -> Attempt {
  require is_trip(stages) and conditions.shift.first_quarter() <= departure
  claim match plan_at(departure, stages, conditions) {
    some(plan) => result.bookings == plan.bookings
    none => result.bookings.size < stages.size
  }

  // Even if it gets stuck, no stage is drawn in an hour that's over its limits.
  claim every i, booking in result.bookings { is_sound(booking, stages[i], conditions) }
  claim if result.bookings.first() is some(first) { first.start() == departure }
  claim result.ends_with_the_way_off(stages, conditions)

  home_by = deadline_for(departure, conditions)
  if plan_at(departure, stages, conditions) is some(plan) {
    return Attempt {
      departure,
      bookings: plan.bookings,
      ready: plan.home(),
      deadline: home_by,
      home_by,
    }
  }

  // Waiting in the boat for a later way off may get further.
  var best = stuck_attempt(departure, departure, home_by, stages, conditions)
  var aboard_from = departure
  while aboard_from < home_by {
    invariant aboard_from >= 0 and best.is_stuck_from(departure, stages, conditions)

    aboard_from = next_way_off(aboard_from, home_by, conditions)
    if aboard_from == home_by { break }
    attempt = stuck_attempt(departure, aboard_from, home_by, stages, conditions)
    if attempt.reach() > best.reach() { best = attempt }
  }

  best
}

spec fn Attempt.is_stuck_from(
  self,
  departure: Int,
  stages: [Stage],
  conditions: Conditions,
) -> Bool {
  @bookings.size < stages.size
    and every i, booking in @bookings { is_sound(booking, stages[i], conditions) }
    and (@bookings.is_empty() or @bookings[0].start() == departure)
    and @ends_with_the_way_off(stages, conditions)
}

fn stuck_attempt(
  departure: Int,
  aboard_from: Int,
  home_by: Int,
  stages: [Stage],
  conditions: Conditions,
) -> Attempt {
  proved require is_trip(stages)
    and conditions.shift.first_quarter() <= departure
    and aboard_from >= 0
  proved require home_by == deadline_for(departure, conditions)
  claim if plan_from(departure, stages, conditions) is none {
    result.is_stuck_from(departure, stages, conditions)
  }

  bookings = book_all(stages, conditions, departure, aboard_from, home_by)
  prove if bookings.size == stages.size { is_safe(Plan { bookings }, stages, conditions) }
  ready = bookings.last()?.end() else departure
  deadline = if is_aboard_for(bookings.size, stages) {
    allowed_until(:leaving, bookings[1].end(), home_by, conditions)
  } else {
    home_by
  }

  Attempt { departure, bookings, ready, deadline, home_by }
}

// The time until the boat has to be home settles ties between attempts that have no way off at all.
fn Attempt.reach(self) -> (Int, Int, Int) {
  (@bookings.size, @deadline - @ready, @home_by - @ready)
}

pub data Reason { headline: Text, detail: Text }

pub fn Obstacle.reason(self, job: Job, setup: Setup) -> Reason {
  match self {
    :skills(lacking) => {
      names = lacking.map(skill => unicode.lower(skill.label))
      Reason {
        headline: "Needs {names.join(", ")}",
        detail: "Nobody in the crew is qualified for {names.join(" or ")}.",
      }
    }
    :hands => Reason {
      headline: "Needs {job.hands} technicians",
      detail: "It takes {job.hands} technicians, and the crew has {setup.crew.hands}.",
    }
    :too_long(quarters) => Reason {
      headline: "Longer than the shift",
      detail: "Even in a flat calm the trip takes {length_of(quarters)}, and the shift is {setup.shift.end - setup.shift.start} h.",
    }
    :weather(attempt) => attempt.reason(setup.trip(job), setup.conditions())
  }
}

pub fn Attempt.reason(self, stages: [Stage], conditions: Conditions) -> Reason {
  stage = stages[@bookings.size]
  limit = conditions.limits.of(stage.activity)
  how = if stage.can_pause { "in all" } else { "unbroken" }
  needs = "“{stage.name}” needs {length_of(stage.length)} {how}, with wind up to {limit.wind} m/s and waves up to {limit.waves} m."
  is_out_of_time = @home_by - @ready < stage.length
  headline = headline_for(stage, has_sailed: not @bookings.is_empty(), is_out_of_time)
  if @deadline < @home_by {
    // The way off only gets the headline if the stage would have had room without it.
    has_room = book(stage, conditions, @ready, @home_by) is not none
    return Reason {
      headline: if has_room { "No way off from {time_of(@deadline)}" } else { headline },
      detail: "{needs} The crew would be ready at {time_of(@ready)}, but wouldn't get that in time: it would have no way off from {time_of(@deadline)}.",
    }
  }

  if @bookings.is_empty() and @deadline < conditions.shift.end_quarter() {
    return Reason { headline, detail: "{needs} It's rougher than that at {time_of(@deadline)}." }
  }

  cutoff = if @deadline == conditions.shift.end_quarter() {
    "the shift ends"
  } else {
    "it gets too rough for the boat"
  }

  before = "before {cutoff} at {time_of(@deadline)}"
  Reason {
    headline: if @only_runs_out_of_shift(stages, conditions) {
      "Runs out of shift"
    } else {
      headline
    },
    detail: if is_out_of_time {
      "The crew would be ready for “{stage.name}” at {time_of(@ready)}. That takes {length_of(stage.length)}, so it can't be done {before}."
    } else {
      "{needs} The crew would be ready at {time_of(@ready)}, but wouldn't get that {before}."
    },
  }
}

// The shift ends before the next stage could, whatever the weather.
fn Attempt.meets_end_of_shift(self, stages: [Stage], conditions: Conditions) -> Bool {
  @deadline == conditions.shift.end_quarter() and @deadline - @ready < stages[@bookings.size].length
}

// The shift isn't blamed if the weather would stop a crew that stayed out later.
fn Attempt.only_runs_out_of_shift(self, stages: [Stage], conditions: Conditions) -> Bool {
  // Asking the crew to stay later isn't in vain, so long as the day has the hours for what's left.
  spec left = stages[@bookings.size..].sum(stage => Int(stage.length))
  spec all_evening = Conditions {
    ..conditions,
    shift: Shift { start: conditions.shift.start, end: 24 },
  }

  claim if result and @ready + left <= 24 * 4 {
    any plan: Plan {
      is_safe(plan, stages, all_evening) and plan.departure() == @departure
    }
  }

  if @bookings.is_empty() or not @meets_end_of_shift(stages, conditions) { return false }
  until_midnight = Conditions {
    ..conditions,
    shift: Shift { start: conditions.shift.start, end: hours_in_day },
  }

  plan_from(@departure, stages, until_midnight) is not none
    or @outlasts_the_forecast(stages, conditions)
}

// The weather would let the crew go straight on, and it would still be out at midnight.
fn Attempt.outlasts_the_forecast(self, stages: [Stage], conditions: Conditions) -> Bool {
  var start = @ready
  for i in @bookings.size..stages.size {
    for quarter in start..min(start + stages[i].length, quarters_in_day) {
      has_way_off = not is_aboard_for(i, stages) or conditions.allows(:leaving, quarter)
      can_go_on =
        conditions.allows(stages[i].activity, quarter) and conditions.allows(:sailing, quarter)
      if not (can_go_on and has_way_off) { return false }
    }

    start += stages[i].length
  }

  start > quarters_in_day
}

fn headline_for(stage: Stage, has_sailed: Bool, is_out_of_time: Bool) -> Str {
  match stage.activity {
    :sailing => if has_sailed { "Couldn't get home" } else { "Too rough to sail" }
    :leaving => "Couldn't leave the turbine"
    :climbing => "Couldn't climb aboard"
    _ if is_out_of_time => "Couldn't finish in time"
    :lifting => "No window for lifting"
    :inside => "No window for work inside"
    :outside => "No window for work outside"
  }
}
