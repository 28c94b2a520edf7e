// Drawing on the forecast with the pointer.
import ./clock { hours_in_day }
import ./weather { Forecast, Measure, Tenths }

// The value at the top of a chart. A larger one can be typed in, but not drawn.
pub table chart_top(measure: Measure) -> Tenths {
  :wind  => 24
  :waves => 4
}

pub data Point { hour: Int, value: Tenths }

// `across` and `up` are fractions of the chart's size. A pointer beyond an edge counts as on it.
pub fn point_on(measure: Measure, across: F64, up: F64) -> Point {
  top = chart_top(measure).units
  Point {
    hour: (across * F64(hours_in_day)).floor().to_int_clamped(0, hours_in_day - 1),
    value: Tenths.units((up * F64(top)).round().to_int_clamped(0, top)),
  }
}

pub type Stroke { pub readonly forecast: Forecast, measure: Measure, last: Point }

pub fn Stroke.new(forecast: Forecast, measure: Measure, point: Point) -> Stroke {
  var stroke = Stroke { forecast, measure, last: point }
  stroke.set(point.hour, point.value)
  stroke
}

// A quick pointer skips hours, so they're filled in along a straight line.
pub fn Stroke.extend_to(edit self, point: Point) {
  from = replace(edit @last, point)
  steps = (point.hour - from.hour).abs()
  direction = if point.hour > from.hour { 1 } else { -1 }
  for step in 1..steps {
    rise = (point.value - from.value).units * step / steps
    @set(from.hour + step * direction, from.value + Tenths.units(rise))
  }

  @set(point.hour, point.value)
}

fn Stroke.set(edit self, hour: Int, value: Tenths) {
  match @measure {
    :wind => @forecast.hours[hour].wind = value
    :waves => @forecast.hours[hour].waves = value
  }
}
