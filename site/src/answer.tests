import ./helpers { conditions_of, desk_for, job_with }

fn survey_of(marks: Str) -> Survey {
  Survey(desk_for(conditions_of(marks), [job_with(1, :inside, 4)]))
}

test "an answer has no proposal for other weather, or for another position of the slider" {
  answer = Answer(survey_of("......"), 0)
  expect answer.if_for(survey_of("......"), 0) is not none
  expect answer.if_for(survey_of(".....w"), 0) is none
  expect answer.if_for(survey_of("......"), 1) is none
}
