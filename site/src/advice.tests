import ./board { Board, Survey }
import ./helpers { conditions_of, desk_for, for_tomorrow, job_with }
import ./job { Job }
import ./plan { Conditions }
import ./proposal { proposal_however_long }

fn advice_for(backlog: [Job], conditions: Conditions) -> Text {
  survey = Survey(desk_for(conditions, backlog))
  board = Board(survey, 0)
  advice(proposal_however_long(board, survey), board.choices, 5, for_tomorrow)
}

// A job that takes the whole shift has to climb aboard in the gust, which leaves it 7% to spare.
fn gusty_conditions() -> Conditions {
  var conditions = conditions_of("......")
  conditions.forecast.hours[7].wind = 14
  conditions
}

test "the tally reads well for none, one and many" {
  expect [(0, 0, 0), (0, 3, 0), (1, 1, 0), (2, 3, 15)].map(
    ((fitting, total, percent)) => tally(fitting, total, Worsening(percent), for_tomorrow)
  )
    == [
      "The backlog is empty",
      "No job fits tomorrow",
      "1 of 1 job fits tomorrow",
      "2 of 3 jobs fit if it's 15% worse",
    ]
}

test "the best job is named, and a safer one too if it's fragile" {
  (long, short) = (job_with(1, :inside, 12), job_with(2, :inside, 2, percent_lost: 50))
  opening = "Best: “Job 1” at A01, sailing at 06:00 to save 480 MWh."
  expect advice_for([long, short], conditions_of("......")) == opening
  expect advice_for([long, short], gusty_conditions())
    == "{opening} It's fragile. A safer bet, at +10%: “Job 2” at A02, sailing at 07:00 to save 237 MWh."
  expect advice_for([long], gusty_conditions())
    .ends_with("It's fragile, and at +10% there's no day.")
}

test "a job that costs more than it saves is never recommended" {
  expect advice_for([job_with(1, :inside, 4, percent_lost: 1)], conditions_of("......"))
    .starts_with("None is worth")
}

test "a job that costs more than it saves isn't offered as the safer bet" {
  (fragile, costly) = (job_with(1, :inside, 12), job_with(2, :inside, 2, percent_lost: 1))
  expect advice_for([fragile, costly], gusty_conditions())
    .ends_with("It's fragile, and at +10% there's no day.")
}

test "a job that's left out is neither advised nor offered as the safer bet" {
  (long, short) = (job_with(1, :inside, 12), Job { ..job_with(2, :inside, 2), is_left_out: true })
  expect advice_for([long, short], gusty_conditions())
    == "Best: “Job 1” at A01, sailing at 06:00 to save 480 MWh. It's fragile, and at +10% there's no day."
  expect advice_for([short], gusty_conditions())
    == "There's no day to plan, because every job that fits is left out."
}

test "if no job would save anything, the advice says that even when they're all left out" {
  costly = Job { ..job_with(1, :inside, 4, percent_lost: 1), is_left_out: true }
  expect advice_for([costly], conditions_of("......")).starts_with("None is worth")
}
