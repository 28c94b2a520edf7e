// The backlog: first the jobs that fit, in order, and then the rest with their reasons.
import icons { Icon }
import ../job { Job }
import ../margin { sailing_margin }
import ../obstacle { obstacle_to }
import ../reason { reason_for }
import ../shortlist { Choice }
import ../span { Span }
import ../state/current
import ./job_detail { RuledOutDetail, TripDetail }
import ./job_editor
import ./job_row { JobRow }
import ./lane { Block, TripBlocks }
import ./lane_panel { LanePanel, NoRows, PanelFooter }
import ./margins { SailingWarning }

pub view JobList() {
  <LanePanel id="fits" title="Jobs that fit" figures="Energy saved">
    if current.backlog.is_empty() {
      <NoRows>"The backlog is empty. Add a job to see whether it fits."</NoRows>
    } else if current.choices.is_empty() {
      <NoRows>"Nothing fits. The boat stays in harbor."</NoRows>
    }
    <ol>
      for i, choice in current.choices key choice.job.id {
        <ChosenJob rank={i + 1} choice={choice}/>
      }
    </ol>
    <PanelFooter>
      <button class="small" on.click={job_editor.open_new()}>
        <Icon name={icons.plus}/>"Add a job"
      </button>
      <small>
        "Here each job is judged as a trip of its own. Striped stages can pause, and dots are waiting."
      </small>
    </PanelFooter>
  </LanePanel>
  <LeftOffJobs id="lost" title="Lost at {current.worsening}% worse" jobs={current.lost}/>
  <LeftOffJobs id="left-off" title="Jobs that don't fit" jobs={current.left_off}/>
}

view LeftOffJobs(id: HtmlName, title: Str, jobs: [Job]) {
  if not jobs.is_empty() {
    <LanePanel id={id} class="left-off-panel" title={title} figures="Energy missed">
      <ul>
        for job in jobs { <LeftOffJob job={job}/> }
      </ul>
    </LanePanel>
  }
}

view ChosenJob(rank: Int, choice: Choice) {
  (job, plan) = (choice.job, choice.plan)

  <JobRow job={job} rank={rank} kwh={choice.kwh_saved}>
    view subtitle() {
      <span class="times">{Span { start: plan.departure(), end: plan.home() }.text()}</span>
      <SailingMargin job={job} departure={plan.departure()}/>
    }
    view blocks() {
      <TripBlocks stages={current.setup.trip(job)} bookings={plan.bookings}/>
    }
    view detail() { <TripDetail job={job} suggested={plan.departure()}/> }
  </JobRow>
}

// The badge is for the job's sturdiest plan, so this warns if the row's sailing time gives out
// sooner.
view SailingMargin(job: Job, departure: Int) {
  live margin = sailing_margin(departure, job, current.as_forecast)

  if @margin is some(percent) and @margin != current.margins.get(job.id) {
    <SailingWarning departure={departure} percent={percent}/>
  }
}

view LeftOffJob(job: Job) {
  live obstacle = obstacle_to(job, current.setup) else panic("a job that fits is listed")
  live reason = reason_for(@obstacle, job, current.setup)

  <JobRow job={job} rank={none} kwh={job.kwh_saved(current.setup.days_to_next)}>
    view subtitle() { <span class="reason alarm">{@reason.headline}</span> }
    view blocks() {
      if @obstacle is :weather(trip) {
        <TripBlocks stages={current.setup.trip(job)} bookings={trip.bookings}/>
        <Block class="stuck" span={Span { start: trip.ready, end: trip.deadline }}/>
      }
    }
    view detail() {
      if @obstacle is :weather(trip) {
        <TripDetail job={job} suggested={trip.departure}/>
      } else {
        <RuledOutDetail job={job} reason={@reason}/>
      }
    }
  </JobRow>
}
