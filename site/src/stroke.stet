// Drawing on the forecast with the pointer.
import ./clock { hours_in_day }
import ./weather { Forecast, Measure, Tenths }

// The value at the top of a chart. A larger one can be typed in, but not drawn.
pub table chart_top(measure: Measure) -> Tenths {
  :wind  => 24
  :waves => 4
}

pub data Point { hour: Int, value: Tenths }

// `across` and `up` are fractions of the chart's size. A pointer beyond an edge counts as on it.
pub fn point_on(measure: Measure, across: F64, up: F64) -> Point {
  top = chart_top(measure).units
  Point {
    hour: (across * F64(hours_in_day)).floor().to_int_clamped(0, hours_in_day - 1),
    value: Tenths.units((up * F64(top)).round().to_int_clamped(0, top)),
  }
}

pub type Stroke { pub readonly forecast: Forecast, measure: Measure, last: Point }
  claim 0 <= @last.hour < hours_in_day and @forecast.hours[@last.hour].of(@measure) == @last.value

// Only `measure` has changed, and only in the hours from one point to the other. There it lies
// between their values, and it ends on `to`.
spec fn is_drawn(
  after: Forecast,
  before: Forecast,
  measure: Measure,
  from: Point,
  to: Point,
) -> Bool {
  every hour, weather in after.hours {
    every kind: Measure {
      if kind != measure or hour < min(from.hour, to.hour) or hour > max(from.hour, to.hour) {
        weather.of(kind) == before.hours[hour].of(kind)
      } else if hour == to.hour {
        weather.of(kind) == to.value
      } else {
        min(from.value, to.value) <= weather.of(kind) <= max(from.value, to.value)
      }
    }
  }
}

pub fn Stroke.new(forecast: Forecast, measure: Measure, point: Point) -> Stroke {
  claim is_drawn(result.forecast, forecast, measure, point, point)
  claim result.measure == measure and result.last == point

  var drawn = forecast
  set(edit drawn, measure, point.hour, point.value)
  Stroke { forecast: drawn, measure, last: point }
}

// A quick pointer skips hours, so they're filled in along a straight line.
pub fn Stroke.extend_to(edit self, point: Point) {
  claim is_drawn(@forecast, old @forecast, @measure, old @last, point)
  claim @measure == old @measure and @last == point

  from = replace(edit @last, point)
  steps = (point.hour - from.hour).abs()
  direction = if point.hour > from.hour { 1 } else { -1 }
  for step in 1..steps {
    invariant every hour, weather in @forecast.hours {
      every kind: Measure {
        if kind == @measure and 0 < (hour - from.hour) * direction < step {
          min(from.value, point.value) <= weather.of(kind) <= max(from.value, point.value)
        } else {
          weather.of(kind) == (old @forecast).hours[hour].of(kind)
        }
      }
    }

    rise = (point.value - from.value).units * step / steps
    set(edit @forecast, @measure, from.hour + step * direction, from.value + Tenths.units(rise))
  }

  set(edit @forecast, @measure, point.hour, point.value)
}

fn set(edit forecast: Forecast, measure: Measure, hour: Int, value: Tenths) {
  match measure {
    :wind => forecast.hours[hour].wind = value
    :waves => forecast.hours[hour].waves = value
  }
}
