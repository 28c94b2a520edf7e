// A job, boiled down to what the boat needs to know: when its team could be put on the turbine, and
// when it could then be fetched.
import ./clock { quarters_in_day }
import ./job { Hands, Job, Miles, Skill, passage_length, transfer_length }
import ./plan { Booking, Conditions, Length, Plan, Stage, is_safe, is_sound, is_trip }
import ./schedule { allowed_until, book }
import ./setup { Setup }

// A team that starts to climb at `climb` can start leaving at any time from `ready` to `last`.
pub type Stay { pub readonly climb: Int, pub readonly ready: Int, pub readonly last: Int }
  claim 0 <= @climb and @climb + transfer_length <= @ready <= @last <= quarters_in_day

// The weather is fit for the climb, and the team has a way off until it has left.
pub spec fn is_fit_to_stay(climb: Int, leave: Int, conditions: Conditions) -> Bool {
  every quarter in climb..climb + transfer_length { conditions.allows(:climbing, quarter) }
    and every quarter in climb + transfer_length..leave + transfer_length {
      conditions.allows(:leaving, quarter)
    }
}

// It's no later than a stay from `climb` to `leave`, which is either in its spell or a later one.
pub spec fn Stay.leads(self, climb: Int, leave: Int) -> Bool {
  @climb <= climb and @ready <= leave and (leave <= @last or @last < climb)
}

// `stays` has the first stay that's open to a boat which gets there at each quarter. An errand
// that's in a flat calm has none listed, since its shortest stay can begin at any time.
pub type Errand {
  pub readonly miles: Miles,
  pub readonly passage: Length,
  pub readonly hands: Hands,
  pub readonly skills: List<Skill>,
  shortest_stay: Int,
  stays: Frozen<List<Stay>>?,
}
  claim transfer_length <= @shortest_stay <= quarters_in_day
  claim if @stays is some(stays) {
    every arrival in 0..stays.size { arrival <= stays[arrival].climb }
  }

pub fn Errand.first_stay(self, arrival: Int) -> Stay? {
  claim if result is some(stay) { arrival <= stay.climb }

  if @stays is some(stays) { return stays.get(arrival) }
  if not (0 <= arrival <= quarters_in_day - @shortest_stay) { return none }
  Stay { climb: arrival, ready: arrival + @shortest_stay, last: quarters_in_day }
}

// A boat that takes the first stay that's open never does worse than one with these times.
pub spec fn Errand.covers(self, climb: Int, leave: Int) -> Bool {
  0 <= climb and climb + @shortest_stay <= leave <= quarters_in_day and every arrival in 0..=climb {
    @first_stay(arrival) is some(stay) and stay.leads(climb, leave)
  }
}

// A team that climbs at `climb` still has a way off at `leave`.
pub spec fn Errand.offers(self, climb: Int, leave: Int) -> Bool {
  any arrival: Int {
    @first_stay(arrival) is some(stay) and stay.climb == climb and leave <= stay.last
  }
}

pub fn Errand.in_a_calm(self) -> Errand {
  claim result.miles == @miles and result.passage == @passage
  claim result.hands == @hands and result.skills == @skills

  Errand { ..self, stays: none }
}

pub proof fn a_calm_covers_any_time(errand: Errand, climb: Int, leave: Int, sooner: Int) {
  require errand.covers(climb, leave) and 0 <= sooner <= climb
  claim errand.in_a_calm().covers(climb - sooner, leave - sooner)
}

// Books a trip's work, each stage as early as it can be, between `aboard` and `deadline`.
pub fn book_work(
  stages: [Stage],
  conditions: Conditions,
  aboard: Int,
  deadline: Int,
) -> List<Booking>? {
  proved require is_trip(stages)
  claim if result is some(work) {
    work.size == stages.size - 4
      and every i, booking in work {
        is_sound(booking, stages[i + 2], conditions)
          and aboard <= booking.start()
          and booking.end() <= deadline
      }
      and every i in 0..work.size {
        every j in i + 1..work.size { work[i].end() <= work[j].start() }
      }
  }

  // No safe plan that's aboard this late is ready to leave any sooner.
  claim every other: Plan {
    if is_safe(other, stages, conditions)
        and aboard <= other.aboard()
        and other.leaving() <= deadline {
      result is some(work) and (work.last()?.end() else aboard) <= other.leaving()
    }
  }

  var work = List<Booking>(), ready = aboard
  for at in 2..stages.size - 2 {
    invariant work.size == at - 2 and ready == (work.last()?.end() else aboard) and aboard <= ready
    invariant every other: Plan {
      if is_safe(other, stages, conditions) and aboard <= other.aboard() {
        ready <= other.bookings[at].start()
      }
    }

    booking = try book(stages[at], conditions, ready, deadline)
    ready = booking.end()
    work.push(booking)
  }

  work
}

fn stay_from(climb: Int, stages: [Stage], conditions: Conditions) -> Stay? {
  proved require is_trip(stages)
    and has_half_hour_transfers(stages)
    and 0 <= climb < quarters_in_day
  claim if result is some(stay) {
    stay.climb == climb and is_fit_to_stay(climb, stay.last, conditions)
  }

  claim every other: Plan {
    if is_safe(other, stages, conditions) and climb <= other.climbing() {
      match result {
        some(stay) => stay.leads(other.climbing(), other.leaving())
        none => climb < other.climbing()
      }
    }
  }

  aboard = climb + transfer_length
  if allowed_until(:climbing, climb, aboard, conditions) < aboard { return none }
  last =
    allowed_until(:leaving, aboard, conditions.shift.end_quarter(), conditions) - transfer_length
  if last < aboard { return none }
  work = try book_work(stages, conditions, aboard, last)
  Stay { climb, ready: work.last()?.end() else aboard, last }
}

spec fn has_half_hour_transfers(stages: [Stage]) -> Bool {
  (climb, leave) = (stages[1], stages[stages.size - 2])
  climb.activity == :climbing and climb.length == 2 and leave.length == 2 and not leave.can_pause
}

// Each stay that the errand offers is safe, and it covers every safe plan for the job.
pub spec fn Errand.is_for(self, job: Job, setup: Setup) -> Bool {
  opaque
  @miles == job.miles
    and @passage == passage_length(job.miles, setup.boat.knots)
    and @hands == job.hands
    and @skills == job.skills
    and every arrival: Int {
      if @first_stay(arrival) is some(stay) {
        is_fit_to_stay(stay.climb, stay.last, setup.conditions())
      }
    }
    and every plan: Plan {
      if is_safe(plan, setup.trip(job), setup.conditions()) {
        @covers(plan.climbing(), plan.leaving())
      }
    }
}

fn stays_for(stages: [Stage], conditions: Conditions) -> List<Stay> {
  proved require is_trip(stages) and has_half_hour_transfers(stages)
  claim every arrival, stay in result {
    arrival <= stay.climb and is_fit_to_stay(stay.climb, stay.last, conditions)
  }

  claim every plan: Plan {
    if is_safe(plan, stages, conditions) {
      0 <= plan.climbing() < result.size and every arrival in 0..=plan.climbing() {
        result[arrival].leads(plan.climbing(), plan.leaving())
      }
    }
  }

  var stays = List<Stay>()
  for climb in conditions.shift.first_quarter()..conditions.shift.end_quarter() {
    invariant every plan: Plan {
      if is_safe(plan, stages, conditions) {
        (climb <= plan.climbing() or plan.climbing() < stays.size)
          and every arrival, stay in stays {
            if arrival <= plan.climbing() { stay.leads(plan.climbing(), plan.leaving()) }
          }
      }
    }

    if stay_from(climb, stages, conditions) is some(stay) {
      stays.grow_by(climb + 1 - stays.size, stay)
    }
  }

  stays
}

pub fn Errand.new(job: Job, setup: Setup) -> Errand {
  claim result.is_for(job, setup)

  stays = stays_for(setup.trip(job), setup.conditions())
  Errand {
    miles: job.miles,
    passage: passage_length(job.miles, setup.boat.knots),
    hands: job.hands,
    skills: job.skills,
    shortest_stay: stays.map(stay => stay.ready - stay.climb).min() else quarters_in_day,
    stays: Frozen.of(stays),
  }
}
