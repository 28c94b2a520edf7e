// When the boat calls at each of a few turbines, and what makes that work. Finding such a timetable
// is left to call_order.stet and departures.stet.
import ./errand { Errand }
import ./job { transfer_length }
import ./plan { Conditions }
import ./setup { Setup }
import ./voyage { Need, are_apart }

// When a team starts to climb, and when it starts leaving.
pub data Visit { climb: Int, leave: Int }

// It has a visit for each errand.
pub data Timetable { departure: Int, visits: List<Visit>, home: Int }

// Any timetable that a search has to do as well as.
pub spec data Rival { departure: Int, visits: List<Visit>, home: Int }

pub spec fn Visit.takes(self, errand: Errand, need: Need, quarter: Int) -> Int {
  if @climb <= quarter < @leave + transfer_length {
    need.of_team(errand.hands, errand.skills)
  } else {
    0
  }
}

pub spec fn in_use(visits: [Visit], errands: [Errand], need: Need, quarter: Int) -> Int {
  range_list(0, errands.size).sum(i => visits[i].takes(errands[i], need, quarter))
}

pub spec fn Visit.is_clear_of(self, other: Visit, hop: Int) -> Bool {
  are_apart(@climb, other.climb, hop)
    and are_apart(@climb, other.leave, hop)
    and are_apart(@leave, other.climb, hop)
    and are_apart(@leave, other.leave, hop)
}

// Neither the boat nor the crew is needed in two places at once.
pub spec fn take_turns(visits: [Visit], errands: [Errand], setup: Setup) -> Bool {
  visits.size == errands.size
    and every i in 0..errands.size {
      every j in 0..errands.size {
        i == j or visits[i].is_clear_of(visits[j], setup.hop(errands[i].miles, errands[j].miles))
      }
    }
    and every need: Need {
      every quarter: Int {
        in_use(visits, errands, need, quarter) <= need.in_crew(setup.crew)
      }
    }
}

pub spec fn Visit.is_between(self, departure: Int, home: Int, errand: Errand) -> Bool {
  departure + errand.passage <= @climb and @leave + transfer_length + errand.passage <= home
}

pub spec fn Timetable.works(self, errands: [Errand], setup: Setup) -> Bool {
  take_turns(@visits, errands, setup) and every i, visit in @visits {
    visit.is_between(@departure, @home, errands[i])
      and visit.climb + transfer_length <= visit.leave
      and errands[i].offers(visit.climb, visit.leave)
  }
}

pub spec fn Rival.works(self, errands: [Errand], setup: Setup) -> Bool {
  take_turns(@visits, errands, setup) and every i, visit in @visits {
    visit.is_between(@departure, @home, errands[i]) and errands[i].covers(visit.climb, visit.leave)
  }
}

pub spec fn can_be_at_sea(departure: Int, home: Int, conditions: Conditions) -> Bool {
  conditions.shift.first_quarter() <= departure < home <= conditions.shift.end_quarter()
    and every quarter in departure..home { conditions.allows(:sailing, quarter) }
}

pub spec fn Timetable.is_safe(self, errands: [Errand], setup: Setup) -> Bool {
  @works(errands, setup) and can_be_at_sea(@departure, @home, setup.conditions())
}

pub spec fn Rival.is_safe(self, errands: [Errand], setup: Setup) -> Bool {
  @works(errands, setup) and can_be_at_sea(@departure, @home, setup.conditions())
}

pub spec fn Visit.sooner_by(self, quarters: Int) -> Visit {
  if 0 <= quarters <= @climb <= @leave {
    Visit { climb: @climb - quarters, leave: @leave - quarters }
  } else {
    self
  }
}
