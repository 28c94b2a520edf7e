import ./helpers { conditions_of }

test "a point off the chart counts as on its edge" {
  expect point_on(:waves, 0.5, 0.25) == Point { hour: 12, value: 1 }
  expect point_on(:wind, -3.0, 7.0) == Point { hour: 0, value: 24 }
  expect point_on(:wind, 1.0, -1.0) == Point { hour: 23, value: 0 }
}

test "a quick stroke fills in the hours that it skipped, and leaves the other measure alone" {
  var stroke = Stroke(:wind, Point { hour: 5, value: 20 })
  stroke.extend_to(Point { hour: 1, value: 12 })
  hours = stroke.over(conditions_of(".").forecast).hours
  expect hours[..7].map(hour => "{hour.wind}")
    == ["5.0", "12.0", "14.0", "16.0", "18.0", "20.0", "5.0"]
  expect hours.all(hour => hour.waves == 1)
}
