// The date that a forecast is for, as it stands today.
import time { Date }

// A desk that was saved before forecasts had dates has none.
pub data Dating { date: Date?, today: Date }

pub fn day_after(date: Date) -> Date { date.plus_days(1) else panic("it's before the year 10000") }

const weekdays = ["Monday", "Tuesday", "Wednesday", "Thursday", "Friday", "Saturday", "Sunday"]

// Such as "Tuesday 12 January". The year is only given if it isn't this one.
pub fn name_of(date: Date, today: Date) -> Text {
  name = "{weekdays[date.weekday() - 1]} {date.day} {time.month_names[date.month - 1]}"
  if date.year == today.year { name } else { "{name} {date.year}" }
}

// This ends a sentence such as "Three jobs fit".
pub fn Dating.when(self) -> Text {
  date = @date else return "this forecast"
  match time.days_between(@today, date) {
    0 => "today"
    1 => "tomorrow"
    else => "on {name_of(date, @today)}"
  }
}

pub fn Dating.title(self) -> Text {
  date = @date else return "Undated forecast"
  match time.days_between(@today, date) {
    0 => "Today's forecast"
    1 => "Tomorrow's forecast"
    else => "Forecast for {name_of(date, @today)}"
  }
}

// Why the forecast mustn't be relied on, if it mustn't.
pub fn Dating.warning(self) -> Text? {
  claim (result is none) == (@date is some(date) and date >= @today)

  date = @date
    else return "This forecast has no date, so it may be an old one. Don't sail on it until it has been checked and dated."
  if date >= @today { return none }
  "This forecast was for {name_of(date, @today)}, which has passed. Don't sail on it: a new forecast and date are needed."
}
