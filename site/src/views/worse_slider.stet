// The slider for a worse forecast, under steps that show how many jobs are left at each position.
import ../state
import ../weather { max_worsening }

pub view WorseSlider() {
  live fit_as_forecast = state.margins.size

  <section class="panel track" aria-label="A worse forecast">
    <div class="question">
      <h2>"What if it's worse?"</h2>
      <small>"Raise every hour's wind and waves"</small>
    </div>
    <div class="slider">
      <div class="steps" aria-hidden="true">
        for percent in 0..=max_worsening {
          left = state.margins.count((_, margin) => margin >= percent)
          <span
            class.reached={percent <= state.worsening}
            style.height="{left * 100 / max(1, @fit_as_forecast)}%"
          ></span>
        }
      </div>
      <input
        type="range"
        aria-label="Percent worse than forecast"
        min="0"
        max={max_worsening}
        value={state.worsening}
        on.input={state.set_worsening(value)}
        on.pointerdown={state.grab()}
        on.pointerup={state.let_go()}
        on.pointercancel={state.let_go()}
      />
      <div class="ticks" aria-hidden="true">
        for percent in 0..=max_worsening by 10 { <span>"+{percent}%"</span> }
      </div>
    </div>
    <div class="reading">
      if state.worsening == 0 {
        <strong>"As forecast"</strong>
        <small>"{@fit_as_forecast} on the list"</small>
      } else {
        <strong class="worse">"{state.worsening}% worse"</strong>
        <small>"{state.choices.size} of {@fit_as_forecast} left"</small>
      }
    </div>
  </section>
}
