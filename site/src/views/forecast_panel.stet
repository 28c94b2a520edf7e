// The forecast, to draw on, and below it the hours in which each activity is within its limits.
import icons { Icon }
import ../clock { time_of_hour }
import ../limits { Activity }
import ../samples { Outlook }
import ../span { spans_where }
import ../state/current
import ../state/drawing
import ../state/edits
import ../state/saving
import ../stroke { Point, chart_top, point_on }
import ../weather { Measure, Tenths }
import ./date_field { DateField }
import ./forecast_sheet { ForecastSheet }
import ./lane { Block, HourAxis, Lane }

pub view ForecastPanel() {
  var is_typing = false

  <section class="panel" id="forecast" aria-label={current.dating.title()}>
    <header>
      <h2>
        {current.dating.title()}
        if current.worsening > 0 { <span class="worse">", {current.worsening}% worse"</span> }
      </h2>
      <small class="wide-only" aria-hidden="true">"Samples"</small>
      <div class="segmented" role="group" aria-label="Sample forecasts">
        for outlook in Outlook.all {
          <button
            class="small"
            aria-pressed={saving.desk.forecast == outlook.forecast()}
            on.click={edits.choose_sample(outlook)}
          >
            {outlook.label}
          </button>
        }
      </div>
      <button class="small" on.click={@is_typing = true}>
        <Icon name={icons.table}/>"Type or paste"
      </button>
    </header>
    <DateField/>
    if @is_typing { <ForecastSheet on.close={@is_typing = false}/> }
    for measure in Measure.all { <Chart measure={measure}/> }
    <div class="track hours"><span></span><HourAxis/></div>
    <ul class="windows" aria-label="When each activity is within its limits">
      for activity in Activity.all { <Windows activity={activity}/> }
    </ul>
  </section>
}

view Chart(measure: Measure) {
  live values = current.setup.forecast.hours.map(weather => weather.of(measure))

  fn point_at(event: PointerEvent) -> Point {
    point_on(measure, event.x / event.width, 1.0 - event.y / event.height)
  }

  <div class="track chart" data-measure={measure.name}>
    <div class="measure">
      <Icon name={if measure == :wind { icons.wind } else { icons.waves }}/>
      <span>
        <strong>{measure.label}</strong>
        " in {measure.unit}"
        <small>"Drag over the bars to redraw"</small>
      </span>
    </div>
    <Lane>
      <span
        class="bars"
        role="img"
        aria-label="{measure.label} by the hour"
        on.pointerdown={if event.button == 0 { drawing.begin(event.id, measure, point_at(event)) }}
        on.pointermove={if drawing.is_by(event.id) { drawing.extend_to(point_at(event)) }}
        on.pointerup={if drawing.is_by(event.id) { drawing.end() }}
        on.pointercancel={if drawing.is_by(event.id) { drawing.cancel() }}
      >
        for hour, value in @values key hour {
          entered = current.as_forecast.forecast.hours[hour].of(measure)
          <span class="hour">
            <span
              class="bar"
              class.raised={value > entered}
              style.height="{height_of(value, measure)}%"
            >
              <span class="value">"{value}"</span>
            </span>
            <span class="bar entered" style.height="{height_of(entered, measure)}%"></span>
          </span>
        }
      </span>
    </Lane>
    <small class="peak">
      if peak_hour(@values) is some(hour) {
        "Peaks at "
        <strong>"{@values[hour]} {measure.unit}"</strong> <br/>
        "at {time_of_hour(hour)}"
      }
    </small>
  </div>
}

fn peak_hour(values: [Tenths]) -> Size? { values.find(try values.max()) }

fn height_of(value: Tenths, measure: Measure) -> F64 {
  min(100.0, F64(value.units) * 100.0 / F64(chart_top(measure).units))
}

view Windows(activity: Activity) {
  live conditions = current.setup.conditions()
  live spans = spans_where(quarter => @conditions.allows(activity, quarter))

  <li class="track" data-activity={activity.name}>
    <span class="activity">{activity.label}</span>
    <Lane>
      for span in @spans key span.start {
        <Block
          class="window"
          span={span}
          role="img"
          aria-label={span.text()}
          data-tip="{activity.label}, {span.text()}"
        />
      }
    </Lane>
    <small class="limit">"≤ {@conditions.limits.of(activity).text()}"</small>
  </li>
}
