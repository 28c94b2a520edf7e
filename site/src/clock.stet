// The day is planned in quarter hours, counted from midnight. Quarter 30 runs from 07:30 to 07:45.

pub const hours_in_day = 24
pub const quarters_in_hour = 4
pub const quarters_in_day = hours_in_day * quarters_in_hour

const minutes_in_quarter = 15

// The time at which a quarter begins, such as "07:30".
pub fn time_of(quarter: Int) -> Text {
  minutes = quarter % quarters_in_hour * minutes_in_quarter
  "{(quarter / quarters_in_hour).zero_pad(2)}:{minutes.zero_pad(2)}"
}

pub fn time_of_hour(hour: Int) -> Text { time_of(hour * quarters_in_hour) }

// How long a number of quarters takes, such as "2 h 15 min".
pub fn length_of(quarters: Int) -> Text {
  hours = quarters / quarters_in_hour
  minutes = quarters % quarters_in_hour * minutes_in_quarter
  if hours == 0 { return "{minutes} min" }
  if minutes == 0 { "{hours} h" } else { "{hours} h {minutes} min" }
}

expect [0, 30, 96].map(time_of) == ["00:00", "07:30", "24:00"]
expect [0, 3, 4, 9].map(length_of) == ["0 min", "45 min", "1 h", "2 h 15 min"]
