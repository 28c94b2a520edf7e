import ./clock { time_of }
import ./ferry { shortest_voyage }
import ./helpers { conditions_of, job_with, setup_for }
import ./job { Hands, Job }
import ./last_chance { last_chance_of }

// The long job's team is put aboard first, and is fetched last.
const jobs = [Job { ..job_with(1, :inside, 2), miles: 15 }, job_with(2, :inside, 12)]

fn planned(marks: Str, hands: Hands) -> (Voyage, Setup) {
  var setup = setup_for(conditions_of(marks))
  setup.crew.hands = hands
  setup.crew.holders.mechanical = 2
  (shortest_voyage(jobs, 97, setup) else panic("they fit"), setup)
}

fn last_chances(marks: Str, hands: Hands) -> List<Text> {
  (voyage, setup) = planned(marks, hands)
  voyage.teams.map(team => time_of(last_chance_of(team, voyage, setup)))
}

test "the calls are in the order that the boat makes them" {
  expect calls_of(planned(".........", 4).0)
      .map(call => "{time_of(call.start)} {call.transfer.name} {call.team}")
    == ["07:00 on 1", "08:00 on 0", "09:00 off 0", "10:30 off 1"]
}

test "a team's last chance leaves time to fetch the one that's still out, and get home" {
  expect last_chances(".........", 4) == ["12:30", "13:30"]
  expect last_chances(".......X.", 4) == ["10:30", "11:30"]
}

test "a team's last chance leaves time to fetch the other before its way off closes" {
  expect last_chances("......c..", 4) == ["10:30", "11:30"]
}

test "a job that isn't yet begun is given up, and doesn't bring a last chance forward" {
  expect last_chances(".........", 2) == ["13:45", "13:30"]
}
