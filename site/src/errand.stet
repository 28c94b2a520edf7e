// A job, boiled down to what the boat needs to know: when its team could be put on the turbine, and
// when it could then be fetched.
import ./clock { quarters_in_day }
import ./job { Hands, Job, Miles, Skill, passage_length, transfer_length }
import ./plan { Booking, Day, Length, Stage }
import ./schedule { allowed_until, book }
import ./setup { Setup }

// A team that starts to climb at `climb` can start leaving at any time from `ready` to `last`.
pub data Stay { climb: Int, ready: Int, last: Int }

// `stays` has the first stay that's open to a boat which gets there at each quarter. An errand
// that's in a flat calm has none listed, since its shortest stay can begin at any time.
pub data Errand {
  miles: Miles,
  passage: Length,
  hands: Hands,
  skills: List<Skill>,
  shortest_stay: Int,
  stays: Frozen<List<Stay>>?,
}

pub fn Errand.first_stay(self, arrival: Int) -> Stay? {
  if not (0 <= arrival < quarters_in_day) { return none }
  if @stays is some(stays) { return stays.get(arrival) }
  Stay { climb: arrival, ready: arrival + @shortest_stay, last: quarters_in_day }
}

pub fn Errand.in_a_calm(self) -> Errand { Errand { ..self, stays: none } }

// Books the stages in order, each as early as it can be, between `aboard` and `deadline`.
pub fn book_work(work: [Stage], day: Day, aboard: Int, deadline: Int) -> List<Booking>? {
  var bookings = List<Booking>(), ready = aboard
  for stage in work {
    booking = try book(stage, day, ready, deadline)
    ready = booking.end()
    bookings.push(booking)
  }

  bookings
}

fn stay_from(climb: Int, work: [Stage], day: Day) -> Stay? {
  aboard = climb + transfer_length
  if allowed_until(:climbing, climb, aboard, day) < aboard { return none }
  last = allowed_until(:leaving, aboard, day.shift.end_quarter(), day) - transfer_length
  if last < aboard { return none }
  bookings = try book_work(work, day, aboard, last)
  Stay { climb, ready: bookings.last()?.end() else aboard, last }
}

pub fn Errand.new(job: Job, setup: Setup) -> Errand {
  day = setup.day()
  var stays = List<Stay>()
  for climb in day.shift.first_quarter()..day.shift.end_quarter() {
    if stay_from(climb, job.work, day) is some(stay) { stays.grow_by(climb + 1 - stays.size, stay) }
  }

  Errand {
    miles: job.miles,
    passage: passage_length(job.miles, setup.boat.knots),
    hands: job.hands,
    skills: job.skills,
    shortest_stay: stays.map(stay => stay.ready - stay.climb).min() else quarters_in_day,
    stays: Frozen.of(stays),
  }
}
