// The rules for the voyage that the page calls the day, and the harms that they're there to
// prevent. Nothing here runs. `stet prove` proves it for every backlog, boat, crew and forecast.
import unicode
import ./best_voyage { is_best_voyage }
import ./board { Board, Survey }
import ./candidates { candidates_of, is_among, is_wanted }
import ./job { Job, Miles, Skill, passage_length }
import ./margin { grade_of }
import ./plan { Booking }
import ./promises { is_within, keeps_a_way_off }
import ./proposal { proposal_however_long }
import ./setup { Setup, is_possible }
import ./shortlist { Choice, shortlist }
import ./voyage { Need, Team, Voyage, is_safe_voyage, safe_in_calmer_weather }
import ./voyage_margin { fit_one_trip }
import ./weather { Forecast, Worsening, is_no_calmer }

// This ties the promises below to the page, which has a voyage just when some job is a candidate.
pub proof fn the_page_proposes_the_best_voyage(survey: Survey, percent: Worsening) {
  spec board = Board(survey, percent)
  spec candidates = candidates_of(board.choices)
  claim if proposal_however_long(board, survey) returns found {
    match found {
      some(proposal) => is_best_voyage(proposal.voyage, candidates, board.setup)
      none => candidates.is_empty()
    }
  }
}

pub proof fn no_safe_voyage_saves_more(
  best: Voyage,
  other: Voyage,
  candidates: [Choice],
  setup: Setup,
) {
  require is_best_voyage(best, candidates, setup)
  claim is_safe_voyage(best, setup) and is_among(best, candidates)
  claim if is_safe_voyage(other, setup) and is_among(other, candidates) {
    other.worth(setup.days_to_next) <= best.worth(setup.days_to_next)
  }
}

pub proof fn only_wanted_jobs_are_candidates(backlog: [Job], setup: Setup) {
  claim every choice in candidates_of(shortlist(backlog, setup)) {
    backlog.has(choice.job)
      and not choice.job.is_left_out
      and choice.job.worth(setup.days_to_next) > 0
  }
}

// The boat is within its limits from departure until it's home, and each team can always be
// fetched.
pub proof fn no_team_is_stranded(voyage: Voyage, setup: Setup) {
  require is_safe_voyage(voyage, setup)
  claim setup.shift.start * 4 <= voyage.departure() and voyage.home() <= setup.shift.end * 4
  claim every quarter in voyage.departure()..voyage.home() {
    is_within(setup.boat.limits.sailing, setup.forecast, quarter)
  }

  claim every team in voyage.teams { keeps_a_way_off(team.plan.bookings, team.job, setup) }
}

// These read the booked quarters themselves, and not the starts and ends that a plan reports.
spec fn needs_the_boat(team: Team, quarter: Int) -> Bool {
  bookings = team.plan.bookings
  bookings[1].quarters.has(quarter) or bookings[bookings.size - 2].quarters.has(quarter)
}

spec fn is_off_the_boat(team: Team, quarter: Int) -> Bool {
  bookings = team.plan.bookings
  leaving = bookings[bookings.size - 2].quarters
  bookings[1].quarters[0] <= quarter <= leaving[leaving.size - 1]
}

// Between quarters that it spends at two turbines, the boat has time to cover the miles.
pub proof fn the_boat_is_in_one_place_at_a_time(
  voyage: Voyage,
  setup: Setup,
  i: Size,
  j: Size,
  sooner: Int,
  later: Int,
) {
  require is_safe_voyage(voyage, setup)
    and i < voyage.teams.size
    and j < voyage.teams.size
    and i != j
  require needs_the_boat(voyage.teams[i], sooner)
    and needs_the_boat(voyage.teams[j], later)
    and sooner <= later

  spec here = voyage.teams[i].job
  spec there = voyage.teams[j].job
  spec miles = max(here.miles, there.miles) - min(here.miles, there.miles) + setup.miles_across
  claim (later - sooner - 1) * setup.boat.knots >= miles * 4
  claim unicode.name_key(here.turbine) != unicode.name_key(there.turbine)

  prove later - sooner - 1 >= setup.hop(here.miles, there.miles)
}

// A safe voyage leaves time for the direct way between any two calls, and not just those that
// follow one another. That rules out none, since going by way of another turbine is never quicker.
pub proof fn no_detour_is_quicker(setup: Setup, from: Miles, via: Miles, to: Miles) {
  spec knots = setup.boat.knots
  claim setup.hop(from, to) <= setup.hop(from, via) + setup.hop(via, to)
  claim passage_length(to, knots) <= passage_length(via, knots) + setup.hop(via, to)
}

pub proof fn nobody_is_on_two_turbines_at_once(
  voyage: Voyage,
  setup: Setup,
  quarter: Int,
  skill: Skill,
) {
  require is_safe_voyage(voyage, setup)

  spec out = voyage.teams.filter(team => is_off_the_boat(team, quarter))
  claim out.sum(team => Int(team.job.hands)) <= setup.crew.hands
  claim out.count(team => team.job.skills.has(skill)) <= setup.crew.holders.of(skill)

  the_crew_has_enough(voyage, setup, quarter, :hands)
  the_crew_has_enough(voyage, setup, quarter, :holders(skill))
}

proof fn the_crew_has_enough(voyage: Voyage, setup: Setup, quarter: Int, need: Need) {
  require is_safe_voyage(voyage, setup)

  spec out = voyage.teams.filter(team => is_off_the_boat(team, quarter))
  claim out.sum(team => need.of_team(team.job.hands, team.job.skills)) <= need.in_crew(setup.crew)

  prove every team in voyage.teams {
    is_off_the_boat(team, quarter) == (team.plan.climbing() <= quarter < team.plan.leaving() + 2)
  }

  prove out.sum(team => need.of_team(team.job.hands, team.job.skills))
    == voyage.teams.sum(team => team.takes(need, quarter))
}

// This covers the slider, and any other change that lowers no hour's wind or waves. It only needs
// the calmer forecast to have twenty candidates or fewer.
pub proof fn worse_weather_never_saves_more(
  backlog: [Job],
  setup: Setup,
  worse: Forecast,
  best: Voyage,
  worse_best: Voyage,
) {
  spec rough = Setup { ..setup, forecast: worse }
  spec listed = shortlist(backlog, setup)

  require is_no_calmer(worse, setup.forecast) and listed.count(is_wanted) <= 20
  require is_best_voyage(worse_best, candidates_of(shortlist(backlog, rough)), rough)

  claim listed.any(is_wanted)
  claim if is_best_voyage(best, candidates_of(listed), setup) {
    worse_best.worth(setup.days_to_next) <= best.worth(setup.days_to_next)
  }

  // The worse weather's voyage is safe in the calmer too, where its jobs are still candidates.
  safe_in_calmer_weather(worse_best, setup, worse)
  only_wanted_jobs_are_candidates(backlog, rough)
  prove every team in worse_best.teams {
    backlog.has(team.job)
      and is_possible(team.job, setup)
      and not team.job.is_left_out
      and team.job.worth(setup.days_to_next) > 0
  }

  prove every team in worse_best.teams {
    any choice in listed { choice.job == team.job and is_wanted(choice) }
  }

  prove is_among(worse_best, candidates_of(listed))
}

// A crew is only sent out without a warning if it could still do the voyage's jobs and get home,
// from that sailing time, in weather that's 10% worse.
pub proof fn a_grade_says_what_a_voyage_survives(survey: Survey, percent: Worsening) {
  claim if proposal_however_long(Board(survey, percent), survey) is some(proposal) {
    (jobs, departure) = (proposal.voyage.jobs(), proposal.voyage.departure())
    (grade_of(proposal.sailing_margin) == :fragile)
        == not fit_one_trip(jobs, departure, survey.as_forecast.worsened(10))
      and (grade_of(proposal.margin) == :fragile)
        == not fit_one_trip(jobs, none, survey.as_forecast.worsened(10))
      and (grade_of(proposal.margin) == :sturdy)
        == fit_one_trip(jobs, none, survey.as_forecast.worsened(25))
  }
}
