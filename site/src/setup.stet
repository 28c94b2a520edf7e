// All that the lead enters, apart from the backlog.
import ./clock { quarters_in_hour }
import ./job { Boat, Crew, Days, Job, Miles, MilesAcross }
import ./plan { Conditions, Plan, Shift, Stage, is_safe }
import ./weather { Forecast, Worsening, is_no_calmer }

// `days_to_next` is how long a job that's left undone will have to wait. `miles_across` is how far
// apart two turbines are taken to be if they're the same distance from harbor.
pub data Setup {
  forecast: Forecast,
  boat: Boat,
  crew: Crew,
  shift: Shift,
  days_to_next: Days,
  miles_across: MilesAcross,
}

pub fn Setup.conditions(self) -> Conditions {
  claim result.shift.first_quarter() == @shift.start * 4
  claim result.shift.end_quarter() == @shift.end * 4

  Conditions { forecast: @forecast, limits: @boat.limits, shift: @shift }
}

pub fn Setup.trip(self, job: Job) -> List<Stage> { job.trip(@boat.knots) }

// The quarter hours that the boat takes between turbines that are these distances from harbor.
pub fn Setup.hop(self, from: Miles, to: Miles) -> Int {
  spec miles = max(from, to) - min(from, to) + @miles_across
  claim (result - 1) * @boat.knots < miles * 4 <= result * @boat.knots
  claim 1 <= result <= 104

  (((from - to).abs() + @miles_across) * quarters_in_hour).ceil_div(@boat.knots)
}

pub fn Setup.worsened(self, percent: Worsening) -> Setup {
  claim every hour, weather in @forecast.hours {
    result.forecast.hours[hour] == weather.worsened(percent)
  }

  claim identical(self, Setup { ..result, forecast: @forecast })

  Setup { ..self, forecast: @forecast.worsened(percent) }
}

// The crew can do the job, and there's some safe plan for it.
pub spec fn is_possible(job: Job, setup: Setup) -> Bool {
  setup.crew.can_do(job) and any plan: Plan { is_safe(plan, setup.trip(job), setup.conditions()) }
}

// Some safe plan for the job sails at `departure`.
pub spec fn can_sail_at(departure: Int, job: Job, setup: Setup) -> Bool {
  any plan: Plan {
    is_safe(plan, setup.trip(job), setup.conditions()) and plan.departure() == departure
  }
}

// Whatever plan is safe in worse weather is safe in calmer weather too.
pub proof fn possible_in_calmer_weather(job: Job, setup: Setup, worse: Forecast) {
  require is_no_calmer(worse, setup.forecast)
  claim if is_possible(job, Setup { ..setup, forecast: worse }) { is_possible(job, setup) }
}
