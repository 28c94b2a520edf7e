import widgets/tooltips
import ./state
import ./views/forecast_panel { ForecastPanel }
import ./views/job_list { JobList }
import ./views/worse_slider { WorseSlider }

view Page() {
  <div class="page" on.keydown.escape={state.cancel_stroke()}>
    <header class="masthead">
      <h1>"Jobs for the Weather Window"</h1>
      <p role="status">"{state.choices.size} of {state.backlog.size} jobs fit tomorrow"</p>
    </header>
    <main class="board"><ForecastPanel/><WorseSlider/><JobList/></main>
    <tooltips.Tooltips/>
  </div>
}
