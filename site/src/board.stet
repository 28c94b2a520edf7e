// From the saved desk to the page's three lists. It's in steps, so that the slider only has to
// repeat the last of them.
import ./backlog { Backlog }
import ./candidates { are_listed }
import ./desk { Desk }
import ./job { Days, Job }
import ./margin { are_margins_of, margins_of }
import ./setup { Setup }
import ./shortlist { Choice, shortlist }
import ./stroke { Stroke }
import ./weather { Worsening }

// The page follows a line that's being drawn, though it isn't saved yet.
pub fn as_drawn(desk: Desk, stroke: Stroke?) -> Desk {
  Desk { ..desk, forecast: stroke?.over(desk.forecast) else desk.forecast }
}

// How the backlog stands in the forecast as it was entered. Only the jobs that fit have a margin.
pub type Survey {
  pub readonly backlog: Backlog,
  pub readonly as_forecast: Setup,
  pub readonly margins: Map<Int, Worsening>,
}
  claim are_margins_of(@margins, @backlog.jobs, @as_forecast)

pub fn Survey.new(desk: Desk) -> Survey {
  as_forecast = desk.setup()
  margins = margins_of(desk.backlog.jobs, as_forecast)
  Survey { backlog: desk.backlog, as_forecast, margins }
}

// `setup` has the slider applied. The `lost` jobs would fit without it, and the `left_off`
// wouldn't.
pub type Board {
  pub readonly setup: Setup,
  pub readonly choices: List<Choice>,
  pub readonly lost: List<Job>,
  pub readonly left_off: List<Job>,
}
  claim are_listed(@choices, @setup)

pub fn Board.new(survey: Survey, worsening: Worsening) -> Board {
  spec jobs = survey.backlog.jobs
  claim identical(result.setup, survey.as_forecast.worsened(worsening))
  claim identical(result.choices, shortlist(jobs, result.setup))
  claim are_from(result.lost, jobs) and are_from(result.left_off, jobs)

  // A job's margin says which list it's in.
  claim every job in jobs {
    margin = survey.margins.get(job.id)
    is_listed(job, result.choices) == (margin is some(most) and worsening <= most)
      and result.lost.has(job) == (margin is some(most) and worsening > most)
      and result.left_off.has(job) == (margin is none)
  }

  setup = survey.as_forecast.worsened(worsening)
  choices = shortlist(survey.backlog.jobs, setup)
  rest = unlisted(survey.backlog, choices, setup.days_to_next)
  lost = rest.filter(job => survey.margins.has(job.id))
  left_off = rest.filter(job => not survey.margins.has(job.id))
  Board { setup, choices, lost, left_off }
}

// These are all jobs of the backlog, and none is there twice.
pub spec fn are_from(jobs: [Job], backlog: [Job]) -> Bool {
  jobs.all_distinct(job => job.id) and every job in jobs { backlog.has(job) }
}

fn is_listed(job: Job, choices: [Choice]) -> Bool { choices.any(choice => choice.job.id == job.id) }

fn unlisted(backlog: Backlog, choices: [Choice], days: Days) -> List<Job> {
  claim are_from(result, backlog.jobs)
  claim every job in backlog.jobs { result.has(job) == not is_listed(job, choices) }

  backlog.jobs.filter(job => not is_listed(job, choices)).sorted_by(job => -job.kwh_saved(days))
}
