import ./board { Board }
import ./helpers { day_of, desk_for, for_tomorrow, job_with }
import ./job { Job }
import ./plan { Day }

fn advice_for(backlog: [Job], day: Day) -> Text {
  survey = Survey(desk_for(day, backlog))
  advice(Board(survey, 0).choices, survey, for_tomorrow)
}

// A job that takes the whole shift has to climb aboard in the gust, which leaves it 7% to spare.
fn gusty_day() -> Day {
  var day = day_of("......")
  day.forecast.hours[7].wind = 14
  day
}

test "the tally reads well for none, one and many" {
  expect [(0, 0, 0), (0, 3, 0), (1, 1, 0), (2, 3, 15)].map(
    ((fitting, total, percent)) => tally(fitting, total, Worsening(percent), for_tomorrow)
  )
    == [
      "The backlog is empty",
      "No job fits tomorrow",
      "1 of 1 job fits tomorrow",
      "2 of 3 jobs fit if it's 15% worse",
    ]
}

test "the best job is named, and a safer one too if it's fragile" {
  (long, short) = (job_with(1, :inside, 12), job_with(2, :inside, 2, percent_lost: 50))
  opening = "Best: “Job 1” at A01, sailing at 06:00 to save 480 MWh."
  expect advice_for([long, short], day_of("......")) == opening
  expect advice_for([long, short], gusty_day())
    == "{opening} It's fragile. A safer bet: “Job 2” at A02."
  expect advice_for([long], gusty_day()).ends_with("there's no safer job that's worth the trip.")
}

test "a job that costs more than it saves is never recommended" {
  expect advice_for([job_with(1, :inside, 4, percent_lost: 1)], day_of("......"))
    .starts_with("None is worth")
}

test "a job that costs more than it saves isn't offered as the safer bet" {
  (fragile, costly) = (job_with(1, :inside, 12), job_with(2, :inside, 2, percent_lost: 1))
  expect advice_for([fragile, costly], gusty_day())
    .ends_with("there's no safer job that's worth the trip.")
}
