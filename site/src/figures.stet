// Numbers as the page prints them.

// Megawatt hours, to the nearest tenth below 100 and to the nearest whole one from there.
pub fn megawatt_hours(kwh: Int) -> Text {
  sign = if kwh <= -50 { "−" } else { "" }
  tenths = (kwh.abs() + 50) / 100
  if tenths < 1000 { return "{sign}{tenths / 10}.{tenths % 10} MWh" }
  "{sign}{((kwh.abs() + 500) / 1000).with_commas()} MWh"
}

expect [0, -40, -10_920, 39_050, 99_950, 8_640_000].map(megawatt_hours)
  == ["0.0 MWh", "0.0 MWh", "−10.9 MWh", "39.1 MWh", "100 MWh", "8,640 MWh"]
