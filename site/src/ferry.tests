import ./clock { time_of }
import ./helpers { conditions_of, job_with, setup_for }
import ./span { times_of }

const two_jobs = [job_with(1, :lifting, 4), job_with(2, :inside, 4)]

fn times_at_sea(voyage: Voyage?) -> Text {
  found = voyage else return "none"
  "{time_of(found.departure())}-{time_of(found.home())}"
}

fn shortest_in(marks: Str, to_beat: Int = 97) -> Text {
  times_at_sea(shortest_voyage(two_jobs, to_beat, setup_for(conditions_of(marks))))
}

test "each team's plan has the trip's own start and end, and its stages between" {
  voyage = shortest_voyage(two_jobs, 97, setup_for(conditions_of("......."))) else panic("it fits")
  expect voyage.teams.map(team => team.plan.bookings.map(it => times_of(it.quarters)).join(" "))
    == [
      "06:00–07:00 07:00–07:30 07:30–08:30 08:30–09:00 11:15–12:15",
      "06:00–07:00 09:15–09:45 09:45–10:45 10:45–11:15 11:15–12:15",
    ]
}

test "the boat waits in harbor if that makes the trip shorter" {
  expect shortest_in("sss.......") == "08:00-14:15"
  expect shortest_in("...s........") == "09:00-15:15"
}

test "the boat waits at sea if it must, but never through a storm" {
  expect shortest_in("...ss...") == "06:00-14:00"
  expect shortest_in("...sX...") == "none"
  expect times_at_sea(any_voyage(two_jobs, none, setup_for(conditions_of("..X......."))))
    == "09:00-15:15"
}

test "a trip that only ties with the one to beat isn't offered" {
  expect (shortest_in(".......", to_beat: 25), shortest_in(".......", to_beat: 26))
    == ("none", "06:00-12:15")
}

test "a given sailing time is kept, if it's in the shift and leaves the time" {
  setup = setup_for(conditions_of("ss......."))
  expect [23, 24, 35, 36].map(departure => times_at_sea(any_voyage(two_jobs, departure, setup)))
    == ["none", "06:00-13:15", "08:45-15:00", "none"]
}
