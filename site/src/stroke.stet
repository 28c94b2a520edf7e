// Drawing on the forecast with the pointer.
import ./clock { hours_in_day }
import ./weather { Forecast, Measure, Tenths, Weather }

// The value at the top of a chart. A larger one can be typed in, but not drawn.
pub table chart_top(measure: Measure) -> Tenths {
  :wind  => 24
  :waves => 4
}

pub data Point { hour: Int, value: Tenths }

// `across` and `up` are fractions of the chart's size. A pointer beyond an edge counts as on it.
pub fn point_on(measure: Measure, across: F64, up: F64) -> Point {
  top = chart_top(measure).units
  Point {
    hour: (across * F64(hours_in_day)).floor().to_int_clamped(0, hours_in_day - 1),
    value: Tenths.units((up * F64(top)).round().to_int_clamped(0, top)),
  }
}

// A line has a value for each hour that it has crossed. It keeps no forecast of its own, since that
// may change while the line is being drawn.
pub type Stroke { measure: Measure, values: List<Tenths?>, last: Point }
  claim @values.size == hours_in_day
  claim every value in @values {
    if value is some(drawn) { 0 <= drawn <= chart_top(@measure) }
  }
  claim 0 <= @last.hour < hours_in_day and @values[@last.hour] == @last.value

// Only the hours from one point to the other have changed. There the line lies between their
// values, and it ends on `to`.
spec fn is_drawn(after: [Tenths?], before: [Tenths?], from: Point, to: Point) -> Bool {
  every hour, value in after {
    if hour < min(from.hour, to.hour) or hour > max(from.hour, to.hour) {
      value == before[hour]
    } else if hour == to.hour {
      value == to.value
    } else {
      is_between(value, from, to)
    }
  }
}

spec fn is_between(value: Tenths?, from: Point, to: Point) -> Bool {
  value is some(drawn) and min(from.value, to.value) <= drawn <= max(from.value, to.value)
}

pub fn Stroke.new(measure: Measure, point: Point) -> Stroke {
  require 0 <= point.value <= chart_top(measure)
  claim every hour, value in result.values { (value is not none) == (hour == point.hour) }
  claim result.measure == measure and result.last == point

  var values: List<Tenths?> = List.filled(hours_in_day, none)
  values[point.hour] = point.value
  Stroke { measure, values, last: point }
}

// A quick pointer skips hours, so they're filled in along a straight line.
pub fn Stroke.extend_to(edit self, point: Point) {
  require 0 <= point.value <= chart_top(@measure)
  claim is_drawn(@values, old @values, old @last, point)
  claim @measure == old @measure and @last == point

  from = replace(edit @last, point)
  steps = (point.hour - from.hour).abs()
  direction = if point.hour > from.hour { 1 } else { -1 }
  for step in 1..steps {
    invariant every hour, value in @values {
      if 0 < (hour - from.hour) * direction < step {
        is_between(value, from, point)
      } else {
        value == (old @values)[hour]
      }
    }

    rise = (point.value - from.value).units * step / steps
    @values[from.hour + step * direction] = from.value + Tenths.units(rise)
  }

  @values[point.hour] = point.value
}

// The forecast with the line drawn on it.
pub fn Stroke.over(self, forecast: Forecast) -> Forecast {
  claim never panics

  // Only the line's own measure changes, and only in the hours that it crosses.
  claim every hour, weather in result.hours {
    every kind: Measure {
      weather.of(kind)
        == if kind == @measure and @values[hour] is some(value) {
          value
        } else {
          forecast.hours[hour].of(kind)
        }
    }
  }

  var drawn = copy forecast
  for hour, point in @values {
    value = point else continue
    match @measure {
      :wind => drawn.hours[hour].wind = value
      :waves => drawn.hours[hour].waves = value
    }
  }

  drawn
}
