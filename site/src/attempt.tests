import ./clock { time_of }
import ./helpers { conditions_of, job_with, setup_for }

test "an attempt waits in the boat for a later way off, if it gets further that way" {
  conditions = conditions_of("..c...")
  attempt = attempt_from(24, setup_for(conditions).trip(job_with(1, :inside, 8)), conditions)
  expect attempt.bookings().map(booking => time_of(booking.start()))
    == ["06:00", "08:30", "09:00", "11:00"]
}

test "there's a furthest trip only if no sailing time works" {
  stages = setup_for(conditions_of(".")).trip(job_with(1, :inside, 4))
  expect furthest_trip(stages, conditions_of("X...")).map(trip => trip.bookings.size) == 4
  expect furthest_trip(stages, conditions_of("X....")) is none
}
