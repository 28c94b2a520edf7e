// Chooses when to sail on a few errands. The boat is out for one spell of weather that it can sail
// in, so those are tried in turn.
import ./call_order { timetable_from }
import ./errand { Errand, a_calm_covers_any_time }
import ./schedule { deadline_for }
import ./setup { Setup }
import ./timetable { Rival, Timetable, in_use }
import ./voyage { Need }

pub fn any_timetable(errands: [Errand], setup: Setup, edit steps: Int) -> Timetable? {
  proved require errands.size > 0
  claim if result is some(found) { found.is_safe(errands, setup) }
  claim every rival: Rival {
    if rival.is_safe(errands, setup) { result is not none }
  }

  conditions = setup.conditions()
  var departure = conditions.shift.first_quarter()
  while departure < conditions.shift.end_quarter() {
    invariant every rival: Rival {
      if rival.is_safe(errands, setup) { departure <= rival.departure }
    }

    home_by = deadline_for(departure, conditions)
    found = timetable_from(departure, home_by, errands, setup, :any_at_all, edit steps)
    if found is not none { return found }
    departure = max(departure + 1, home_by)
  }

  none
}

// The same calls, for a boat that waits in harbor and not at its first turbine.
fn sailing_late(timetable: Timetable, errands: [Errand]) -> Timetable {
  proved require timetable.visits.size == errands.size
  claim result.visits == timetable.visits and result.home == timetable.home
  claim every i, visit in timetable.visits { result.departure + errands[i].passage <= visit.climb }
  claim result.departure == timetable.home or any i in 0..errands.size {
    result.departure + errands[i].passage == timetable.visits[i].climb
  }

  var departure = timetable.home
  for i, visit in timetable.visits { departure = min(departure, visit.climb - errands[i].passage) }
  Timetable { ..timetable, departure }
}

// The same trip, if it sailed at midnight.
spec fn from_midnight(rival: Rival) -> Rival {
  visits = rival.visits.map(visit => visit.sooner_by(rival.departure))
  Rival { departure: 0, visits, home: rival.home - rival.departure }
}

proof fn works_in_a_calm(rival: Rival, errands: [Errand], calm: [Errand], setup: Setup) {
  require rival.is_safe(errands, setup)
  require calm.size == errands.size
    and every i, errand in errands { identical(calm[i], errand.in_a_calm()) }
  claim from_midnight(rival).works(calm, setup)

  moved = from_midnight(rival).visits
  prove every i, visit in rival.visits {
    moved[i].climb == visit.climb - rival.departure
      and moved[i].leave == visit.leave - rival.departure
      and calm[i].covers(moved[i].climb, moved[i].leave)
  } by {
    a_calm_covers_any_time(errands[i], visit.climb, visit.leave, rival.departure)
  }

  prove every need: Need {
    every quarter in 0..96 + 2 {
      in_use(moved, calm, need, quarter)
        == in_use(rival.visits, errands, need, quarter + rival.departure)
    }
  }
}

// The timetable with the least time at sea, if that's less than `to_beat`.
pub fn shortest_timetable(
  errands: [Errand],
  to_beat: Int,
  setup: Setup,
  edit steps: Int,
) -> Timetable? {
  proved require errands.size > 0
  claim if result is some(found) {
    found.is_safe(errands, setup) and found.home - found.departure < to_beat
  }

  claim every rival: Rival {
    if rival.is_safe(errands, setup) and rival.home - rival.departure < to_beat {
      result is some(found) and found.home - found.departure <= rival.home - rival.departure
    }
  }

  // No trip is shorter than it would be in a flat calm, where one sailing time is like any other.
  calm = errands.map(errand => errand.in_a_calm())
  prove every rival: Rival {
    if rival.is_safe(errands, setup) { from_midnight(rival).works(calm, setup) }
  } by {
    works_in_a_calm(rival, errands, calm, setup)
  }

  least = (try timetable_from(0, to_beat - 1, calm, setup, :soonest, edit steps)).home

  conditions = setup.conditions()
  var best: Timetable? = none, shortest = to_beat, departure = conditions.shift.first_quarter()
  while departure < conditions.shift.end_quarter() and least < shortest {
    invariant conditions.shift.first_quarter() <= departure and shortest <= to_beat
    invariant match best {
      some(found) => found.is_safe(errands, setup)
        and found.home - found.departure == shortest
        and shortest < to_beat
      none => shortest == to_beat
    }

    invariant every rival: Rival {
      if rival.is_safe(errands, setup) and rival.departure < departure {
        shortest <= rival.home - rival.departure
      }
    }

    home_by = deadline_for(departure, conditions)
    soonest = timetable_from(departure, home_by, errands, setup, :soonest, edit steps) else {
      departure = max(departure + 1, home_by)
      continue
    }

    found = sailing_late(soonest, errands)
    if found.home - found.departure < shortest {
      shortest = found.home - found.departure
      best = found
    }

    // Sailing later never gets the boat home sooner, so a shorter trip has to sail this late.
    departure = soonest.home - shortest + 1
  }

  best
}
