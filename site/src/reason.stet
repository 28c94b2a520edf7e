// Why a job doesn't fit, in words that tell the lead what would have to change. They only say what
// obstacle.stet has decided.
import unicode
import ./attempt { StuckTrip }
import ./clock { length_of, time_of }
import ./job { Job }
import ./obstacle { Obstacle, blame_for, cutoff_of, is_out_of_time }
import ./plan { Conditions, Stage }
import ./setup { Setup }

// A job's row has the headline, and the opened job has the detail.
pub data Reason { headline: Text, detail: Text }

pub fn reason_for(obstacle: Obstacle, job: Job, setup: Setup) -> Reason {
  match obstacle {
    :skills(lacking) => {
      names = lacking.map(skill => unicode.lower(skill.label))
      Reason {
        headline: "Needs {names.join(", ")}",
        detail: "Nobody in the crew is qualified for {names.join(" or ")}.",
      }
    }
    :hands => Reason {
      headline: "Needs {job.hands} technicians",
      detail: "It takes {job.hands} technicians, and the crew has {setup.crew.hands}.",
    }
    :too_long(quarters) => Reason {
      headline: "Longer than the shift",
      detail: "Even in a flat calm the trip takes {length_of(quarters)}, and the shift is {setup.shift.end - setup.shift.start} h.",
    }
    :weather(trip) => {
      (stages, conditions) = (setup.trip(job), setup.conditions())
      Reason {
        headline: headline_for(trip, stages, conditions),
        detail: detail_for(trip, stages, conditions),
      }
    }
  }
}

// What's to blame.
pub fn headline_for(trip: StuckTrip, stages: [Stage], conditions: Conditions) -> Text {
  match blame_for(trip, stages, conditions) {
    :way_off => "No way off from {time_of(trip.deadline)}"
    :shift => "Runs out of shift"
    :time => "Couldn't finish in time"
    :next_stage => match trip.next_stage(stages).activity {
      :sailing if trip.bookings.is_empty() => "Too rough to sail"
      :sailing => "Couldn't get home"
      :climbing => "Couldn't climb aboard"
      :leaving => "Couldn't leave the turbine"
      :lifting => "No window for lifting"
      :inside => "No window for work inside"
      :outside => "No window for work outside"
    }
  }
}

// What the next stage needs, and what cuts it off.
pub fn detail_for(trip: StuckTrip, stages: [Stage], conditions: Conditions) -> Text {
  stage = trip.next_stage(stages)
  limit = conditions.limits.of(stage.activity)
  how = if stage.can_pause { "in all" } else { "unbroken" }
  needs = "“{stage.name}” needs {length_of(stage.length)} {how}, with wind up to {limit.wind} m/s and waves up to {limit.waves} m."
  (ready, deadline) = (time_of(trip.ready), time_of(trip.deadline))
  before = match cutoff_of(trip, conditions.shift) {
    :no_way_off => return "{needs} The crew would be ready at {ready}, but wouldn't get that in time: it would have no way off from {deadline}."
    :too_rough_to_sail_out => return "{needs} It's rougher than that at {deadline}."
    :too_rough_to_stay_out => "before it gets too rough for the boat at {deadline}"
    :end_of_shift => "before the shift ends at {deadline}"
  }

  if is_out_of_time(trip, stages) {
    "The crew would be ready for “{stage.name}” at {ready}. That takes {length_of(stage.length)}, so it can't be done {before}."
  } else {
    "{needs} The crew would be ready at {ready}, but wouldn't get that {before}."
  }
}
