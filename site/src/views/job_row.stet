// One job's row, which opens to show its detail.
import icons { Icon }
import ../figures { megawatt_hours }
import ../job { Job }
import ../margin { grade_of }
import ../state
import ../weather { max_worsening }
import ./lane { Lane }

// This is kept outside the row, so that a job stays open when it moves to another list.
var open_id: Int? = none

// A job that doesn't fit has no rank.
pub view JobRow(job: Job, rank: Int?, kwh: Int, subtitle: view(), blocks: view(), detail: view()) {
  live is_open = @open_id == job.id

  <li class="job" class.open={@is_open} class.unranked={rank is none}>
    <button
      class="plain track summary"
      aria-expanded={@is_open}
      on.click={@open_id = if @is_open { none } else { job.id }}
    >
      <span class="job-name">
        <span class="rank" class.best={rank == 1}>
          if rank is some(place) { {place} } else { <Icon name={icons.x}/> }
        </span>
        <span>
          <strong class="title">{job.title}</strong>
          <small>"{job.turbine} · " subtitle()</small>
          if job.is_left_out { <span class="badge warning left-out">"Left out"</span> }
        </span>
        <Icon class="chevron" name={icons.chevron_down}/>
      </span>
      <Lane>blocks()</Lane>
      <span class="figures">
        <strong class="saved">{megawatt_hours(kwh)}</strong>
        <MarginBadge job={job}/>
      </span>
    </button>
    if @is_open { detail() }
  </li>
}

view MarginBadge(job: Job) {
  if state.margins.get(job.id) is some(percent) {
    grade = grade_of(percent)
    <span class="margin" data-grade={grade.name} data-tip={margin_in_words(percent)}>
      "{grade.label} · to +{percent}%"
    </span>
  }
}

fn margin_in_words(percent: Int) -> Text {
  if percent == 0 { return "It only fits if the day is no worse than forecast." }
  at_least = if percent == max_worsening { "at least " } else { "" }
  "Some plan fits until wind and waves are {at_least}{percent}% higher than forecast."
}
