import ./helpers { conditions_of, desk_for, job_with }
import ./stroke { Point }

fn lists(desk: Desk, stroke: Stroke?, percent: Worsening) -> [List<Int>; 3] {
  board = Board(Survey(as_drawn(desk, stroke)), percent)
  [
    board.choices.map(choice => choice.job.id),
    board.lost.map(job => job.id),
    board.left_off.map(job => job.id),
  ]
}

// The work has to be done between 07:30 and 08:30, and the wind gets up to 9.5 m/s at 08:00.
fn breezy_desk() -> Desk {
  var conditions = conditions_of("....")
  conditions.forecast.hours[8].wind = 9.5
  desk_for(conditions, [
    job_with(1, :outside, 4, percent_lost: 50),
    job_with(2, :lifting, 4, percent_lost: 50),
    job_with(3, :inside, 4),
    job_with(4, :lifting, 4),
    job_with(5, :outside, 4),
  ])
}

test "the slider moves a job to the lost ones just past its margin, and each list is ranked" {
  expect lists(breezy_desk(), none, 5) == [[3, 4, 2], [], [5, 1]]
  expect lists(breezy_desk(), none, 6) == [[3], [4, 2], [5, 1]]
}

test "a line that's being drawn counts as the forecast, so what it rules out isn't merely lost" {
  stroke = Stroke(:wind, Point { hour: 8, value: 11 })
  expect lists(breezy_desk(), stroke, 6) == [[3], [], [4, 5, 1, 2]]
}

expect lists(desk_for(conditions_of("."), []), none, 50) == [[], [], []]
