// The rules of SPEC.md, and the harms that they're there to prevent, said of the list that the page
// shows. Nothing here runs. `stet prove` proves it for every backlog, boat, crew and forecast.
import ./attempt { attempt_from }
import ./backlog { Backlog }
import ./board { Board, Survey, as_drawn }
import ./clock { quarters_in_day, quarters_in_hour }
import ./desk { Desk }
import ./job { Job }
import ./last_chance { last_chance }
import ./limits { Activity, Limits }
import ./margin { grade_of }
import ./plan { Booking }
import ./room { plan_at }
import ./schedule { all_plans }
import ./setup { Setup, is_possible, possible_in_calmer_weather }
import ./shortlist { shortlist }
import ./stroke { Stroke }
import ./weather { Forecast, Limit, Worsening, is_no_calmer, worsening_never_calms }

// These two read the limits and the forecast for themselves, so that they share no mistake with the
// scheduler.
spec fn limit_for(activity: Activity, limits: Limits) -> Limit {
  match activity {
    :sailing => limits.sailing
    :climbing => limits.climbing
    :lifting => limits.lifting
    :inside => limits.inside
    :outside => limits.outside
    :leaving => limits.leaving
  }
}

pub spec fn is_within(limit: Limit, forecast: Forecast, quarter: Int) -> Bool {
  0 <= quarter < quarters_in_day
    and forecast.hours[quarter / quarters_in_hour].wind <= limit.wind
    and forecast.hours[quarter / quarters_in_hour].waves <= limit.waves
}

pub proof fn every_stage_stays_within_its_limits(backlog: [Job], setup: Setup) {
  claim every choice in shortlist(backlog, setup) {
    every i, stage in setup.trip(choice.job) {
      quarters = choice.plan.bookings[i].quarters
      limit = limit_for(stage.activity, setup.boat.limits)
      quarters.size == stage.length
        and every quarter in quarters { is_within(limit, setup.forecast, quarter) }
    }
  }
}

// The scheduler is no stricter than the limits either, so no job is missed for a good hour that was
// taken for a bad one.
pub proof fn only_the_limits_rule_an_hour_out(setup: Setup, activity: Activity, quarter: Int) {
  claim setup.conditions().allows(activity, quarter)
    == is_within(limit_for(activity, setup.boat.limits), setup.forecast, quarter)
}

// This goes by the job and the boat as they were entered, and not by the trip that's made of them.
pub proof fn every_stage_gets_the_time_that_it_takes(backlog: [Job], setup: Setup) {
  claim every choice in shortlist(backlog, setup) {
    (job, bookings) = (choice.job, choice.plan.bookings)
    last = job.work.size + 3
    bookings.size == last + 1
      and every i in [0, last] {
        (quarters, knots) = (bookings[i].quarters.size, setup.boat.knots)
        (quarters - 1) * knots < job.miles * 4 <= quarters * knots
      }
      and every i in [1, last - 1] { bookings[i].quarters.size * 15 == 30 }
      and every i, stage in job.work { bookings[i + 2].quarters.size == stage.length }
  }
}

// So does this, for which limits each stage is held to and whether it may be split.
pub proof fn every_stage_is_held_to_what_was_entered(backlog: [Job], setup: Setup) {
  claim every choice in shortlist(backlog, setup) {
    (job, bookings, limits) = (choice.job, choice.plan.bookings, setup.boat.limits)
    last = job.work.size + 3
    is_in_one_piece(bookings[0])
      and is_in_one_piece(bookings[last])
      and is_in_one_piece(bookings[1])
      and is_in_one_piece(bookings[last - 1])
      and every quarter in bookings[1].quarters {
        is_within(limits.climbing, setup.forecast, quarter)
      }
      and every i, stage in job.work {
        (stage.can_pause or is_in_one_piece(bookings[i + 2]))
          and every quarter in bookings[i + 2].quarters {
            is_within(limit_for(stage.activity, limits), setup.forecast, quarter)
          }
      }
  }
}

spec fn is_in_one_piece(booking: Booking) -> Bool {
  every i, quarter in booking.quarters { quarter == booking.quarters[0] + i }
}

// This reads the booked quarters themselves, and not the starts and ends that a plan reports.
pub proof fn stages_take_turns_inside_the_shift(backlog: [Job], setup: Setup) {
  claim every choice in shortlist(backlog, setup) {
    every i, booking in choice.plan.bookings {
      every quarter in booking.quarters {
        setup.shift.start * 4 <= choice.plan.departure() <= quarter
          and quarter < choice.plan.home() <= setup.shift.end * 4
          and every j in i + 1..choice.plan.bookings.size {
            every later in choice.plan.bookings[j].quarters { quarter < later }
          }
      }
    }
  }

  // A booking's quarters are in order, so they all lie between its start and its end.
  prove every choice in shortlist(backlog, setup) {
    every booking in choice.plan.bookings {
      choice.plan.departure() <= booking.start()
        and booking.end() <= choice.plan.home()
        and every quarter in booking.quarters { booking.start() <= quarter < booking.end() }
    }
  }
}

pub proof fn no_unbroken_stage_is_split(backlog: [Job], setup: Setup) {
  claim every choice in shortlist(backlog, setup) {
    every i, stage in setup.trip(choice.job) {
      booking = choice.plan.bookings[i]
      if not stage.can_pause { booking.end() - booking.start() == stage.length }
    }
  }
}

// The crew steps off the turbine in weather that's fit for it, and is home by the end of the shift.
// The boat is never out in weather that's too much for it, even while it only waits.
pub proof fn nobody_is_stranded(backlog: [Job], setup: Setup) {
  claim every choice in shortlist(backlog, setup) {
    plan = choice.plan
    limits = setup.boat.limits
    leaving = plan.bookings[plan.bookings.size - 2]
    plan.home() <= setup.shift.end * quarters_in_hour
      and every quarter in leaving.quarters { is_within(limits.leaving, setup.forecast, quarter) }
      and every quarter in plan.departure()..plan.home() {
        is_within(limits.sailing, setup.forecast, quarter)
      }
  }
}

// From the quarter after its last on the ladder to its last on the turbine, the crew could leave.
// The bookings may stop short, as a stuck attempt's do.
pub spec fn keeps_a_way_off(bookings: [Booking], job: Job, setup: Setup) -> Bool {
  every i in 2..min(bookings.size, job.work.size + 3) {
    every there in bookings[i].quarters {
      every quarter in bookings[1].quarters[1] + 1..=there {
        is_within(setup.boat.limits.leaving, setup.forecast, quarter)
      }
    }
  }
}

// If someone is hurt, at work or while waiting, the boat can take them off.
pub proof fn a_listed_crew_can_always_be_fetched(backlog: [Job], setup: Setup) {
  claim every choice in shortlist(backlog, setup) {
    keeps_a_way_off(choice.plan.bookings, choice.job, setup)
  }
}

// The same goes for whatever is drawn at any sailing time, and for the time that it's marked as
// stuck.
pub proof fn a_drawn_crew_can_always_be_fetched(job: Job, setup: Setup, departure: Int) {
  require setup.shift.first_quarter() <= departure

  spec attempt = attempt_from(departure, setup.trip(job), setup.conditions())
  claim keeps_a_way_off(attempt.bookings(), job, setup)
  claim if attempt is :stuck(trip) and 2 <= trip.bookings.size < job.work.size + 3 {
    every quarter in trip.bookings[1].end()..trip.deadline {
      is_within(setup.boat.limits.leaving, setup.forecast, quarter)
    }
  }
}

// A crew that overruns can start leaving at any time up to its last chance, and at none after it.
pub proof fn the_last_chance_is_the_last_that_gets_home(job: Job, setup: Setup, departure: Int) {
  spec trip = setup.trip(job)
  spec limits = setup.boat.limits
  claim if plan_at(departure, trip, setup.conditions()) is some(plan) {
    latest = last_chance(plan, job, setup)
    plan.leaving() <= latest and every start: Int {
      (off, home) = (start + 2, start + 2 + trip[trip.size - 1].length)
      if start >= plan.leaving() {
        (start <= latest)
          == (home <= setup.shift.end * 4
            and every quarter in plan.aboard()..off {
              is_within(limits.leaving, setup.forecast, quarter)
            }
            and every quarter in departure..home {
              is_within(limits.sailing, setup.forecast, quarter)
            })
      }
    }
  }
}

// This covers any change that lowers no hour's wind or waves, whether it's drawn, typed or pasted.
pub proof fn worse_weather_adds_no_job(backlog: [Job], setup: Setup, worse: Forecast) {
  require is_no_calmer(worse, setup.forecast)
  claim every choice in shortlist(backlog, Setup { ..setup, forecast: worse }) {
    any earlier in shortlist(backlog, setup) { earlier.job == choice.job }
  }

  // The list is exactly the jobs that are possible, and worse weather makes none possible.
  prove every job in backlog {
    if is_possible(job, Setup { ..setup, forecast: worse }) { is_possible(job, setup) }
  } by {
    // The plan that's safe in the worse weather is safe in the calmer too.
    possible_in_calmer_weather(job, setup, worse)
  }
}

pub proof fn the_slider_adds_no_job(
  backlog: [Job],
  setup: Setup,
  less: Worsening,
  more: Worsening,
) {
  require less <= more
  claim every choice in shortlist(backlog, setup.worsened(more)) {
    any earlier in shortlist(backlog, setup.worsened(less)) { earlier.job == choice.job }
  }

  // Moving the slider up is one such change.
  proof worsening_never_calms(setup.forecast, less, more)
  proof worse_weather_adds_no_job(backlog, setup.worsened(less), setup.forecast.worsened(more))
}

// Wherever the slider is, an hour is judged as if its wind and its waves were both higher by
// exactly that much, with no rounding.
pub proof fn the_slider_raises_every_hour_in_full(
  setup: Setup,
  percent: Worsening,
  activity: Activity,
) {
  claim every quarter in 0..96 {
    entered = setup.forecast.hours[quarter / 4]
    limit = limit_for(activity, setup.boat.limits)
    setup.worsened(percent).conditions().allows(activity, quarter)
      == (entered.wind.units * (100 + percent) <= limit.wind.units * 100
        and entered.waves.units * (100 + percent) <= limit.waves.units * 100)
  }

  claim setup.worsened(0) == setup
}

// Two jobs that are listed at two positions of the slider are in the same order at both, even if
// they save the same.
pub proof fn the_slider_never_reorders_the_list(
  backlog: Backlog,
  setup: Setup,
  one: Worsening,
  another: Worsening,
) {
  spec here = shortlist(backlog.jobs, setup.worsened(one))
  spec there = shortlist(backlog.jobs, setup.worsened(another))
  claim every j in 0..here.size {
    every i in 0..j {
      every l in 0..there.size {
        every k in 0..l {
          not (here[i].job.id == there[l].job.id and here[j].job.id == there[k].job.id)
        }
      }
    }
  }
}

// This ties the promises above to the desk. The page's list is the shortlist of the whole backlog,
// for the boat that's chosen, in the forecast as it's being drawn, with the slider applied.
pub proof fn the_list_is_for_what_was_entered(desk: Desk, stroke: Stroke?, percent: Worsening) {
  spec board = Board(Survey(as_drawn(desk, stroke)), percent)
  spec forecast = if stroke is some(line) { line.over(desk.forecast) } else { desk.forecast }
  claim identical(board.choices, shortlist(desk.backlog.jobs, board.setup))
  claim board.setup.forecast == forecast.worsened(percent)
  claim board.setup.boat == desk.fleet[desk.chosen_boat] and board.setup.crew == desk.crew
  claim board.setup.shift == desk.shift and board.setup.days_to_next == desk.days_to_next
  claim board.setup.miles_across == desk.miles_across
}

// No job goes missing from the page or shows twice, and none is there that isn't in the backlog.
pub proof fn each_job_is_in_exactly_one_list(survey: Survey, percent: Worsening) {
  spec board = Board(survey, percent)
  claim every job in survey.backlog.jobs {
    board.choices.count(choice => choice.job.id == job.id)
        + board.lost.count(other => other.id == job.id)
        + board.left_off.count(other => other.id == job.id)
      == 1
  }

  claim every choice in board.choices { survey.backlog.jobs.has(choice.job) }
  claim every job in board.lost + board.left_off { survey.backlog.jobs.has(job) }

  // No list repeats an id, so each counts a job once or not at all.
  counted_once(board.choices, choice => choice.job.id)
  counted_once(board.lost, job => job.id)
  counted_once(board.left_off, job => job.id)

  // No two jobs share an id, so a list has a job's id just when it has the job.
  prove every job in survey.backlog.jobs {
    board.lost.any(other => other.id == job.id) == board.lost.has(job)
      and board.left_off.any(other => other.id == job.id) == board.left_off.has(job)
  }
}

proof fn counted_once<T: Exact>(items: [T], id_of: fn(T) -> Int) {
  require items.all_distinct(id_of)
  claim every id: Int {
    items.count(item => id_of(item) == id)
      == if items.any(item => id_of(item) == id) { 1 } else { 0 }
  }

  if items.size > 0 { counted_once(items[..items.size - 1], id_of) }
}

pub proof fn a_job_is_lost_only_to_the_slider(survey: Survey, percent: Worsening) {
  claim every job in survey.backlog.jobs {
    Board(survey, percent).lost.has(job)
      == (is_possible(job, survey.as_forecast.worsened(0))
        and not is_possible(job, survey.as_forecast.worsened(percent)))
  }
}

pub proof fn a_grade_says_what_a_job_survives(survey: Survey) {
  claim every job in survey.backlog.jobs {
    if survey.margins.get(job.id) is some(margin) {
      (grade_of(margin) == :fragile) == not is_possible(job, survey.as_forecast.worsened(10))
        and (grade_of(margin) == :sturdy) == is_possible(job, survey.as_forecast.worsened(25))
    }
  }
}

// A job opens at its row's sailing time, where its stages and its briefing are the row's plan.
pub proof fn an_opened_job_shows_the_listed_plan(backlog: [Job], setup: Setup) {
  claim every choice in shortlist(backlog, setup) {
    (departure, stages) = (choice.plan.departure(), setup.trip(choice.job))
    plan_at(departure, stages, setup.conditions()) == choice.plan
      and attempt_from(departure, stages, setup.conditions()) == :works(choice.plan)
  }
}

pub proof fn the_green_sailing_times_are_those_that_work(job: Job, setup: Setup, departure: Int) {
  claim all_plans(setup.trip(job), setup.conditions()).any(plan => plan.departure() == departure)
    == (plan_at(departure, setup.trip(job), setup.conditions()) is not none)
}
