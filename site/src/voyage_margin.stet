// How much worse the forecast can get before the day's jobs no longer fit into one trip.
import ./ferry { any_voyage, voyage_from }
import ./job { Job }
import ./setup { Setup }
import ./weather { Worsening, max_worsening }

// The last position of the slider at which something holds, if it holds at all those before.
fn last_position(holds_at: fn(Worsening) -> Bool) -> Worsening? {
  var holds = -1, breaks = max_worsening + 1
  while breaks - holds > 1 {
    middle: Worsening = (holds + breaks) / 2
    if holds_at(middle) { holds = middle } else { breaks = middle }
  }

  Worsening.of(holds)
}

pub fn voyage_margin(jobs: [Job], setup: Setup) -> Worsening? {
  last_position(percent => any_voyage(jobs, setup.worsened(percent)) is not none)
}

// The same for a boat that sails at `departure`.
pub fn departure_margin(departure: Int, jobs: [Job], setup: Setup) -> Worsening? {
  last_position(percent => voyage_from(departure, jobs, setup.worsened(percent)) is not none)
}
