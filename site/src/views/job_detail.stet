// One job, stage by stage. Its sailing time can be slid along the day, to see what fits and what
// gets stuck.
import icons { Icon }
import widgets/toasts
import ../attempt { Attempt, attempt_from }
import ../briefing { about_own_trip, briefing, closest_call, outline, time_in_hand }
import ../clock { length_of, quarters_in_day, time_of }
import ../figures { megawatt_hours }
import ../job { Job }
import ../plan { Stage, is_aboard_for }
import ../reason { Reason, detail_for }
import ../schedule { all_plans }
import ../span { Span, spans_of, spans_where, times_of }
import ../state/current
import ../state/edits
import ../state/planning
import ./copying { copy_briefing }
import ./job_editor
import ./lane { Block, Lane, StageBlocks }

// `suggested` is the best plan's sailing time, or if there's no plan then the best attempt's.
pub view TripDetail(job: Job, suggested: Int) {
  var tried: Int? = none

  live conditions = current.setup.conditions()
  live stages = current.setup.trip(job)
  live departure = (@tried else suggested).clamp(
    @conditions.shift.first_quarter(),
    @conditions.shift.end_quarter() - 1,
  )
  live attempt = attempt_from(@departure, @stages, @conditions)
  live workable = all_plans(@stages, @conditions).map(plan => plan.departure())
  live shares_a_voyage = planning.is_in_voyage(job) and planning.proposal?.voyage.teams.size != 1

  <div class="detail">
    <DepartureSlider departure={@departure} workable={@workable} on.slide={@tried = value}/>
    <StageRows stages={@stages} attempt={@attempt}/>
    <div class="notes">
      match @attempt {
        :works(plan) => {
          if @shares_a_voyage { <p class="own-trip">{about_own_trip}</p> }
          <p class="verdict">
            <strong>{outline(plan)}</strong> " {closest_call(plan, job, current.setup)}"
          </p>
          <p class="last-chance">{time_in_hand(plan, job, current.setup)}</p>
        }
        :stuck(trip) => {
          opening = if @workable.is_empty() {
            "No sailing time works."
          } else {
            "Sailing at {time_of(@departure)} doesn't work."
          }
          <p class="verdict">
            <strong class="alarm">{opening}</strong> " {detail_for(trip, @stages, @conditions)}"
          </p>
        }
      }
      <Facts job={job}/>
      <div class="buttons">
        if @attempt is :works(plan) {
          <button
            class="small primary"
            on.click={
              await copy_briefing(
                dating => briefing(plan, job, current.setup, current.worsening, dating)
              )
            }
          >
            <Icon name={icons.clipboard_list}/>"Copy briefing"
          </button>
        }
        if @departure != suggested {
          <button class="small" on.click={@tried = none}>"Back to {time_of(suggested)}"</button>
        }
        <JobButtons job={job}/>
        <small class="key">
          "Green sailing times work. Red hours are over that stage's limits, or leave the crew no way off."
        </small>
      </div>
    </div>
  </div>
}

// A job that the crew or the shift rules out, whatever the weather.
pub view RuledOutDetail(job: Job, reason: Reason) {
  <div class="detail">
    <StageRows stages={current.setup.trip(job)} attempt={none}/>
    <div class="notes">
      <p class="verdict"><strong class="alarm">{reason.detail}</strong></p>
      <Facts job={job}/>
      <div class="buttons"><JobButtons job={job}/></div>
    </div>
  </div>
}

view JobButtons(job: Job) {
  <label class="leave-out">
    <input type="checkbox" checked={job.is_left_out} on.change={edits.mark_job(job.id, checked)}/>
    "Leave out"
  </label>
  <button class="small" on.click={job_editor.open(job)}>
    <Icon name={icons.pencil}/>"Edit job"
  </button>
  <button class="small" on.click={remove(job)}><Icon name={icons.trash_2}/>"Remove job"</button>
}

fn remove(job: Job) {
  toasts.show("“{job.title}” is removed. Undo brings it back.")
  edits.remove_job(job.id)
}

view DepartureSlider(departure: Int, workable: [Int], on.slide: Int) {
  <div class="track departure">
    <span class="stage-name">
      <strong>"Sail at {time_of(departure)}"</strong> <small>"Slide to try"</small>
    </span>
    <Lane>
      for span in spans_of(workable) key span.start { <Block class="workable" span={span}/> }
      <input
        type="range"
        aria-label="Sailing time"
        aria-valuetext={time_of(departure)}
        min="0"
        max={quarters_in_day}
        value={departure}
        on.input={on.slide(value)}
      />
    </Lane>
    <small class="stage-times">
      if workable.last() is some(latest) { "{time_of(latest)} at the latest" }
    </small>
  </div>
}

view StageRows(stages: [Stage], attempt: Attempt?) {
  <ol class="stages">
    for i, stage in stages key i {
      booking = copy attempt?.bookings().get(i)
      <li class="track" data-activity={stage.activity.name}>
        <span class="stage-name">
          <span class="activity">{stage.name}</span>
          <small>
            {length_of(stage.length)} if stage.can_pause { ", can pause" }
          </small>
        </span>
        <Lane>
          if is_aboard_for(i, stages) and stage.activity != :leaving { <NoWayOff/> }
          <OverLimits stage={stage}/>
          if booking is some(booked) { <StageBlocks stage={stage} booking={booked}/> }
          if attempt is some(:stuck(trip)) and trip.bookings.size == i {
            <Block class="stuck" span={Span { start: trip.ready, end: trip.deadline }}/>
          }
        </Lane>
        <small class="stage-times">
          if booking is some(booked) {
            {times_of(booked.quarters)}
          } else if attempt?.bookings().size == i {
            <span class="alarm">"No room"</span>
          }
        </small>
      </li>
    }
  </ol>
}

view OverLimits(stage: Stage) {
  live conditions = current.setup.conditions()

  for span in spans_where(quarter => not @conditions.allows(stage.activity, quarter))
      key span.start {
    <Block class="over-limits" span={span} data-tip="Over the limits, {span.text()}"/>
  }
}

view NoWayOff() {
  live conditions = current.setup.conditions()

  for span in spans_where(quarter => not @conditions.allows(:leaving, quarter)) key span.start {
    <Block class="no-way-off" span={span} data-tip="No way off, {span.text()}"/>
  }
}

view Facts(job: Job) {
  days = current.setup.days_to_next

  <p class="facts">
    "It takes {job.hands} technicians"
    if not job.skills.is_empty() { " ({job.skills.map(skill => skill.label).join(", ")})" }
    ", {job.miles} nautical miles out. The fault costs {job.percent_lost}% of the turbine's output, or {megawatt_hours(job.kwh_regained(days))} in {days.with_noun("day", "days")}."
    if job.kwh_given_up() > 0 {
      " Stopping it for the work gives up {megawatt_hours(job.kwh_given_up())}."
    }
  </p>
}
