// What the lead has entered, and what follows from it.
import ./desk { Desk }
import ./setup { Setup }
import ./shortlist { shortlist }
import ./stroke { Point, Stroke }
import ./weather { Forecast, Measure }

pub var desk = Desk.sample()

// A line that's being drawn on the forecast. The page follows it, but it's only kept once it ends.
pub var stroke: Stroke? = none

pub live backlog = @desk.backlog
pub live setup = Setup { ..@desk.setup(), forecast: @stroke?.forecast else @desk.forecast }
pub live choices = shortlist(@backlog, @setup)
pub live left_off = @backlog.filter(job => not @choices.any(choice => choice.job.id == job.id))

pub fn set_forecast(forecast: Forecast) { @desk.forecast = forecast }

pub fn begin_stroke(measure: Measure, point: Point) {
  @stroke = Stroke(@desk.forecast, measure, point)
}

pub fn extend_stroke(point: Point) {
  if edit @stroke is some(drawn) { drawn.extend_to(point) }
}

pub fn end_stroke() {
  if replace(edit @stroke, none) is some(drawn) { set_forecast(drawn.forecast) }
}

pub fn cancel_stroke() { @stroke = none }
