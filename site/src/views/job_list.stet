// The backlog: first the jobs that fit, in order, and then the rest with their reasons.
import ../figures { megawatt_hours }
import ../job { Job }
import ../margin { grade_of }
import ../obstacle { obstacle_to }
import ../shortlist { Choice }
import ../span { Span }
import ../state
import ../weather { max_worsening }
import ./lane { Block, HourAxis, Lane, TripBlocks }

pub view JobList() {
  <section class="panel" id="fits" aria-label="Jobs that fit">
    <header class="track">
      <h2>"Jobs that fit"</h2>
      <HourAxis/>
      <span class="column-title">"Energy saved"</span>
    </header>
    if state.choices.is_empty() {
      <p class="nothing">"Nothing fits. The boat stays in harbor."</p>
    }
    <ol class="jobs">
      for i, choice in state.choices key choice.job.id { <ChosenJob rank={i + 1} choice={choice}/> }
    </ol>
  </section>
  <LeftOffJobs id="lost" title="Lost at {state.worsening}% worse" jobs={state.lost}/>
  <LeftOffJobs id="left-off" title="Jobs that don't fit" jobs={state.left_off}/>
}

view LeftOffJobs(id: HtmlName, title: Str, jobs: [Job]) {
  if not jobs.is_empty() {
    <section class="panel" id={id} aria-label={title}>
      <header class="track">
        <h2>{title}</h2><HourAxis/><span class="column-title">"Energy missed"</span>
      </header>
      <ul class="jobs">
        for job in jobs { <LeftOffJob job={job}/> }
      </ul>
    </section>
  }
}

view ChosenJob(rank: Int, choice: Choice) {
  live stages = state.setup.trip(choice.job)

  (job, plan) = (choice.job, choice.plan)

  <li class="job track">
    <span class="job-name">
      <span class="rank">{rank}</span>
      <span>
        <strong class="title">{job.title}</strong>
        <small>
          "{job.turbine} · "
          <span class="times">{Span { start: plan.departure(), end: plan.home() }.text()}</span>
        </small>
      </span>
    </span>
    <Lane><TripBlocks stages={@stages} bookings={plan.bookings}/></Lane>
    <span class="figures">
      <strong class="saved">{megawatt_hours(choice.kwh_saved)}</strong><MarginBadge job={job}/>
    </span>
  </li>
}

view LeftOffJob(job: Job) {
  live obstacle = obstacle_to(job, state.setup)
  live reason = @obstacle.reason(job, state.setup)

  <li class="job track left-off">
    <span class="job-name">
      <span class="rank" aria-hidden="true">"–"</span>
      <span>
        <strong class="title">{job.title}</strong>
        <small>"{job.turbine} · " <span class="reason">{@reason.headline}</span></small>
      </span>
    </span>
    <Lane>
      if @obstacle is :weather(attempt) {
        <TripBlocks stages={state.setup.trip(job)} bookings={attempt.bookings}/>
        <Block class="stuck" span={Span { start: attempt.ready, end: attempt.deadline }}/>
      }
    </Lane>
    <span class="figures">
      <span class="saved">{megawatt_hours(job.kwh_saved(state.setup.days_to_next))}</span>
      <MarginBadge job={job}/>
    </span>
  </li>
}

view MarginBadge(job: Job) {
  if state.margins.get(job.id) is some(percent) {
    grade = grade_of(percent)
    <span class="margin" data-grade={grade.name} data-tip={margin_in_words(percent)}>
      "{grade.label} · to +{percent}%"
    </span>
  }
}

fn margin_in_words(percent: Int) -> Text {
  if percent == 0 { return "It only fits if the day is no worse than forecast." }
  at_least = if percent == max_worsening { "at least " } else { "" }
  "Some plan fits until wind and waves are {at_least}{percent}% higher than forecast."
}
