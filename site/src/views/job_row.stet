// One job's row, which opens to show its detail.
import icons { Icon }
import ../figures { megawatt_hours }
import ../job { Job }
import ../state/current
import ../state/planning
import ./lane { Lane }
import ./margins { MarginBadge }

// This is kept outside the row, so that a job stays open when it moves to another list.
var open_id: Int? = none

// A job that doesn't fit has no rank.
pub view JobRow(job: Job, rank: Int?, kwh: Int, subtitle: view(), blocks: view(), detail: view()) {
  live is_open = @open_id == job.id
  live is_in_voyage = planning.is_in_voyage(job)

  <li class="job" class.open={@is_open} class.unranked={rank is none}>
    <button
      class="plain track summary"
      aria-expanded={@is_open}
      on.click={@open_id = if @is_open { none } else { job.id }}
    >
      <span class="job-name">
        <span class="rank" class.best={rank == 1}>
          if rank is some(place) { {place} } else { <Icon name={icons.x}/> }
        </span>
        <span>
          <strong class="title">{job.title}</strong>
          <small>
            "{job.turbine} · " subtitle()
            if @is_in_voyage { <span class="badge primary in-day">"In the day"</span> }
            if job.is_left_out { <span class="badge warning left-out">"Left out"</span> }
          </small>
        </span>
        <Icon class="chevron" name={icons.chevron_down}/>
      </span>
      <Lane>blocks()</Lane>
      <span class="figures">
        <strong class="saved">{megawatt_hours(kwh)}</strong>
        if current.margins.get(job.id) is some(percent) { <MarginBadge percent={percent}/> }
      </span>
    </button>
    if @is_open { detail() }
  </li>
}
