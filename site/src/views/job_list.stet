// The backlog: first the jobs that fit, in order, and then the rest with their reasons.
import ../figures { megawatt_hours }
import ../job { Job }
import ../obstacle { obstacle_to }
import ../shortlist { Choice }
import ../span { Span }
import ../state
import ./lane { Block, HourAxis, Lane, TripBlocks }

pub view JobList() {
  <section class="panel" id="fits" aria-label="Jobs that fit">
    <header class="track">
      <h2>"Jobs that fit"</h2>
      <HourAxis/>
      <span class="column-title">"Energy saved"</span>
    </header>
    if state.choices.is_empty() {
      <p class="nothing">"Nothing fits. The boat stays in harbor."</p>
    }
    <ol class="jobs">
      for i, choice in state.choices key choice.job.id { <ChosenJob rank={i + 1} choice={choice}/> }
    </ol>
  </section>
  if not state.left_off.is_empty() {
    <section class="panel" id="left-off" aria-label="Jobs that don't fit">
      <header class="track"><h2>"Jobs that don't fit"</h2><HourAxis/></header>
      <ul class="jobs">
        for job in state.left_off { <LeftOffJob job={job}/> }
      </ul>
    </section>
  }
}

view ChosenJob(rank: Int, choice: Choice) {
  live stages = state.setup.trip(choice.job)

  (job, plan) = (choice.job, choice.plan)

  <li class="job track">
    <span class="job-name">
      <span class="rank">{rank}</span>
      <span>
        <strong class="title">{job.title}</strong>
        <small>
          "{job.turbine} · "
          <span class="times">{Span { start: plan.departure(), end: plan.home() }.text()}</span>
        </small>
      </span>
    </span>
    <Lane><TripBlocks stages={@stages} bookings={plan.bookings}/></Lane>
    <span class="figures"><strong class="saved">{megawatt_hours(choice.kwh_saved)}</strong></span>
  </li>
}

view LeftOffJob(job: Job) {
  live obstacle = obstacle_to(job, state.setup)
  live reason = @obstacle.reason(job, state.setup)

  <li class="job track left-off">
    <span class="job-name">
      <span class="rank" aria-hidden="true">"–"</span>
      <span>
        <strong class="title">{job.title}</strong>
        <small>"{job.turbine} · " <span class="reason">{@reason.headline}</span></small>
      </span>
    </span>
    <Lane>
      if @obstacle is :weather(attempt) {
        <TripBlocks stages={state.setup.trip(job)} bookings={attempt.bookings}/>
        <Block class="stuck" span={Span { start: attempt.ready, end: attempt.deadline }}/>
      }
    </Lane>
    <span class="figures">
      <span class="saved">{megawatt_hours(job.kwh_saved(state.setup.days_to_next))}</span>
    </span>
  </li>
}
