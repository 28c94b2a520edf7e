import ./helpers { date_of }

fn words_for(date: Str, today: Str) -> (Text, Text) {
  dating = Dating { date: Date.parse(date), today: date_of(today) }
  (dating.title(), dating.when())
}

test words_for {
  "2027-01-12", "2027-01-11" => ("Tomorrow's forecast", "tomorrow")
  "2027-01-12", "2027-01-12" => ("Today's forecast", "today")
  "2027-01-12", "2027-01-13" => ("Forecast for Tuesday 12 January", "on Tuesday 12 January")
  "2027-01-17", "2027-01-15" => ("Forecast for Sunday 17 January", "on Sunday 17 January")
  "2028-01-01", "2027-12-31" => ("Tomorrow's forecast", "tomorrow")
  "2026-01-12", "2027-01-11" => ("Forecast for Monday 12 January 2026", "on Monday 12 January 2026")
  "", "2027-01-11"           => ("Undated forecast", "this forecast")
}

test "a forecast is warned of just when its date is before today" (date: Date, today: Date) {
  has_passed = (date.year, date.month, date.day) < (today.year, today.month, today.day)
  expect (Dating { date, today }.warning() is not none) == has_passed
  expect Dating { date: today, today }.warning() is none
  expect Dating { date: none, today }.warning() is not none
}
