// Everything on the lead's desk, as the one value that's saved.
import json { Json }
import time { Date }
import ./backlog { Backlog }
import ./dating { day_after }
import ./job { Boat, Crew, Days, MilesAcross }
import ./plan { Shift }
import ./sample_jobs { sample_jobs }
import ./samples { Outlook, sample_fleet }
import ./setup { Setup }
import ./weather { Forecast }

// `date` is the day that the forecast is for.
pub data Desk {
  forecast: Forecast,
  date: Date? = none,
  fleet: List<Boat>,
  chosen_boat: Size,
  crew: Crew,
  shift: Shift,
  days_to_next: Days,
  miles_across: MilesAcross = 3,
  backlog: Backlog,
} where chosen_boat < fleet.size

pub Desk is Json

pub fn Desk.sample(today: Date) -> Desk {
  Desk {
    forecast: Outlook.closing.forecast(),
    date: day_after(today),
    fleet: sample_fleet,
    chosen_boat: 0,
    crew: Crew {
      hands: 4,
      skills: [:mechanical, :electrical, :hydraulics, :rigging, :rope_access],
    },
    shift: Shift { start: 6, end: 20 },
    days_to_next: 6,
    backlog: Backlog.of(sample_jobs),
  }
}

// Undo, Redo and starting over each put a whole other desk in this one's place.
pub fn Desk.replaced_by(self, other: Desk) -> Desk {
  Desk { ..other, backlog: @backlog.replaced_by(other.backlog) }
}

pub fn Desk.is_sample(self, today: Date) -> Bool { @replaced_by(Desk.sample(today)) == self }

pub fn Desk.setup(self) -> Setup {
  Setup {
    forecast: @forecast,
    boat: @fleet[@chosen_boat],
    crew: @crew,
    shift: @shift,
    days_to_next: @days_to_next,
    miles_across: @miles_across,
  }
}
