// A job in the backlog: who can do it, the trip that it takes, and what it's worth.
import ./clock { quarters_in_day, quarters_in_hour }
import ./limits { Limits }
import ./plan { Length, Stage }

pub table Skill | label: Str {
  mechanical    | "Mechanical"
  electrical    | "Electrical"
  hydraulics    | "Hydraulics"
  high_voltage  | "High voltage"
  rigging       | "Rigging"
  rope_access   | "Rope access"
}

// A crew transfer boat may carry twelve passengers, and nobody goes up a turbine alone.
pub const min_hands = 2
pub const max_hands = 12

pub type Hands = Int where min_hands <= it <= max_hands, "must be from 2 to 12"
pub type Miles = Int where 1 <= it <= 100, "must be from 1 to 100 nautical miles"
pub type MilesAcross = Int where 1 <= it <= 30, "must be from 1 to 30 nautical miles"
pub type Knots = Int where 5 <= it <= 50, "must be from 5 to 50 knots"
pub type Percent = Int where 1 <= it <= 100, "must be from 1 to 100"
pub type Days = Int where 1 <= it <= 90, "must be from 1 to 90 days"

pub type Count = Int where 1 <= it <= max_hands, "must be from 1 to 12"

// How many of the crew hold each skill. A count only matters while its skill is aboard.
pub data Holders {
  mechanical: Count = 1,
  electrical: Count = 1,
  hydraulics: Count = 1,
  high_voltage: Count = 1,
  rigging: Count = 1,
  rope_access: Count = 1,
}

pub fn Holders.of(self, skill: Skill) -> Count {
  match skill {
    :mechanical => @mechanical
    :electrical => @electrical
    :hydraulics => @hydraulics
    :high_voltage => @high_voltage
    :rigging => @rigging
    :rope_access => @rope_access
  }
}

pub fn Holders.set(edit self, skill: Skill, count: Count) {
  claim @of(skill) == count
  claim every other: Skill { other == skill or @of(other) == (old self).of(other) }

  match skill {
    :mechanical => @mechanical = count
    :electrical => @electrical = count
    :hydraulics => @hydraulics = count
    :high_voltage => @high_voltage = count
    :rigging => @rigging = count
    :rope_access => @rope_access = count
  }
}

pub data Crew { hands: Hands, skills: List<Skill>, holders: Holders = Holders {} }
pub data Boat { name: Text, knots: Knots, limits: Limits }

// `percent_lost` is how much of the turbine's output the fault costs, and `work` is what's done
// between climbing aboard and leaving. A job that `is_left_out` is listed, but isn't in the voyage.
pub data Job {
  key id: Int,
  title: Text,
  turbine: Text,
  miles: Miles,
  percent_lost: Percent,
  hands: Hands,
  skills: List<Skill>,
  work: List<Stage>,
  is_left_out: Bool = false,
}

pub fn Crew.lacks(self, job: Job) -> List<Skill> {
  job.skills.filter(skill => not @skills.has(skill))
}

pub fn Crew.can_do(self, job: Job) -> Bool {
  claim result == (@hands >= job.hands and every skill in job.skills { @skills.has(skill) })

  @hands >= job.hands and job.skills.all(skill => @skills.has(skill))
}

// Getting people and tools between the boat and the turbine takes half an hour each way.
pub const transfer_length = 2

pub fn passage_length(miles: Miles, knots: Knots) -> Length {
  // It's the fewest quarter hours in which the boat can cover the distance.
  claim (result - 1) * knots < miles * quarters_in_hour <= result * knots

  (miles * quarters_in_hour).ceil_div(knots)
}

// Every stage of the job, from the harbor and back to it.
pub fn Job.trip(self, knots: Knots) -> List<Stage> {
  spec last = result.size - 1
  claim result.size == @work.size + 4 and result[2..last - 1] == @work
  claim result[0].activity == :sailing and result[1].activity == :climbing
  claim result[last - 1].activity == :leaving and result[last].activity == :sailing
  claim every i in [0, 1, last - 1, last] { not result[i].can_pause }

  // Each passage is rounded up to a quarter hour, and each transfer takes half an hour.
  claim every i in [0, last] {
    (result[i].length - 1) * knots < @miles * quarters_in_hour <= result[i].length * knots
  }

  claim every i in [1, last - 1] { result[i].length * 2 == quarters_in_hour }

  passage = passage_length(@miles, knots)
  var stages: List<Stage> = [
    Stage { name: "Sail out", activity: :sailing, length: passage },
    Stage { name: "Climb aboard", activity: :climbing, length: transfer_length },
  ]
  stages.extend(@work)
  stages.push(Stage { name: "Leave the turbine", activity: :leaving, length: transfer_length })
  stages.push(Stage { name: "Sail home", activity: :sailing, length: passage })
  stages
}

// A healthy turbine averages 4 MW, so each percent of its output is 10 kWh a quarter hour.
const kwh_per_percent_quarter = 10

// What the fault would cost if it were left until the next chance to go out.
pub fn Job.kwh_regained(self, days: Days) -> Int {
  @percent_lost * days * quarters_in_day * kwh_per_percent_quarter
}

// The turbine is stopped for the transfers and the work, and loses whatever it could still make.
pub fn Job.kwh_given_up(self) -> Int {
  quarters_stopped = @work.sum(stage => Int(stage.length)) + 2 * transfer_length
  (100 - @percent_lost) * quarters_stopped * kwh_per_percent_quarter
}

// What `kwh_saved` gives, for claims to add up.
pub spec fn Job.worth(self, days: Days) -> Int {
  opaque
  stopped = @work.sum(stage => Int(stage.length)) + 4
  10 * (@percent_lost * days * 96 - (100 - @percent_lost) * stopped)
}

pub fn Job.kwh_saved(self, days: Days) -> Int {
  // The turbine makes 4000 kW, and stops for the work and for an hour of transfers. Both sides are
  // scaled by 100 percent and 4 quarters, so that nothing is rounded.
  spec stopped = @work.sum(stage => Int(stage.length)) + 4
  claim result * 100 * 4 == 4000 * (@percent_lost * days * 24 * 4 - (100 - @percent_lost) * stopped)
  claim result == @worth(days)

  @kwh_regained(days) - @kwh_given_up()
}
