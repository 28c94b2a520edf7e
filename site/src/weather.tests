const limit = Limit { wind: 12, waves: 1.5 }

test "weather that's exactly at a limit is within it, and a tenth more of either isn't" {
  expect limit.allows(Weather { wind: 12, waves: 1.5 })
  expect not limit.allows(Weather { wind: 12.1, waves: 0 })
  expect not limit.allows(Weather { wind: 0, waves: 1.6 })
}

test "worse weather is rounded up" {
  weather = Weather { wind: 10, waves: 1.2 }
  expect weather.worsened(25) == Weather { wind: 12.5, waves: 1.5 }
  expect weather.worsened(26) == Weather { wind: 12.6, waves: 1.6 }
}

test "a storm that's capped at the top of the scale is still over the highest limits" {
  storm = Weather { wind: 55, waves: 18 }.worsened(50)
  expect storm == Weather { wind: 60, waves: 20 }
  expect not Limit { wind: 40, waves: 10 }.allows(storm)
}
