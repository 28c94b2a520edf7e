// Chooses when to sail on a few errands. The boat is out for one spell of weather that it can sail
// in, so those are tried in turn.
import ./errand { Errand }
import ./schedule { deadline_for }
import ./setup { Setup }
import ./timetable { Timetable, timetable_from }

pub fn any_timetable(errands: [Errand], setup: Setup, edit steps: Int) -> Timetable? {
  day = setup.day()
  var departure = day.shift.first_quarter()
  while departure < day.shift.end_quarter() {
    home_by = deadline_for(departure, day)
    found = timetable_from(departure, home_by, errands, setup, :any_at_all, edit steps)
    if found is not none { return found }
    departure = max(departure + 1, home_by)
  }

  none
}

// The same calls, for a boat that waits in harbor and not at its first turbine.
fn sailing_late(timetable: Timetable, errands: [Errand]) -> Timetable {
  var departure = timetable.home
  for i, visit in timetable.visits { departure = min(departure, visit.climb - errands[i].passage) }
  Timetable { ..timetable, departure }
}

// The timetable with the least time at sea, if that's less than `to_beat`.
pub fn shortest_timetable(
  errands: [Errand],
  to_beat: Int,
  setup: Setup,
  edit steps: Int,
) -> Timetable? {
  // No trip is shorter than it would be in a flat calm, where one sailing time is like any other.
  calm = errands.map(errand => errand.in_a_calm())
  least = (try timetable_from(0, to_beat - 1, calm, setup, :soonest, edit steps)).home

  day = setup.day()
  var best: Timetable? = none, shortest = to_beat, departure = day.shift.first_quarter()
  while departure < day.shift.end_quarter() and least < shortest {
    home_by = deadline_for(departure, day)
    soonest = timetable_from(departure, home_by, errands, setup, :soonest, edit steps) else {
      departure = max(departure + 1, home_by)
      continue
    }

    found = sailing_late(soonest, errands)
    if found.home - found.departure < shortest {
      shortest = found.home - found.departure
      best = found
    }

    // Sailing later never gets the boat home sooner, so a shorter trip has to sail this late.
    departure = soonest.home - shortest + 1
  }

  best
}
