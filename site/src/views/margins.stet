// How much worse the forecast could be, for a job's row or for the day.
import ../clock { time_of }
import ../margin { grade_of }
import ../weather { Worsening, max_worsening }

pub view MarginBadge(percent: Worsening) {
  grade = grade_of(percent)

  <span class="margin" data-grade={grade.name} data-tip={margin_in_words(percent)}>
    "{grade.label} · to +{percent}%"
  </span>
}

fn margin_in_words(percent: Int) -> Text {
  if percent == 0 { return "It only fits if the day is no worse than forecast." }
  at_least = if percent == max_worsening { "at least " } else { "" }
  "Some plan fits until wind and waves are {at_least}{percent}% higher than forecast."
}

pub view SailingWarning(departure: Int, percent: Worsening) {
  <span class="sailing-margin" data-grade={grade_of(percent).name}>
    "Sailing at {time_of(departure)}, only to +{percent}%"
  </span>
}
