// The slider for a worse forecast, under steps that show how many jobs are left at each position.
import ../state/advice_room
import ../state/current
import ../weather { max_worsening }

pub view WorseSlider() {
  live fit_as_forecast = current.margins.size

  <section class="panel track" aria-label="A worse forecast">
    <div class="question">
      <h2>"What if it's worse?"</h2>
      <small>"Raise every hour's wind and waves"</small>
    </div>
    <div class="slider">
      <div class="steps" aria-hidden="true">
        for percent in 0..=max_worsening {
          left = current.margins.count((_, margin) => margin >= percent)
          <span
            class.reached={percent <= current.worsening}
            style.height="{left * 100 / max(1, @fit_as_forecast)}%"
          ></span>
        }
      </div>
      <input
        type="range"
        aria-label="Percent worse than forecast"
        min="0"
        max={max_worsening}
        value={current.worsening}
        on.input={current.set_worsening(value)}
        on.pointerdown={advice_room.hold()}
        on.pointerup={advice_room.let_go()}
        on.pointercancel={advice_room.let_go()}
      />
      <div class="ticks" aria-hidden="true">
        for percent in 0..=max_worsening by 10 { <span>"+{percent}%"</span> }
      </div>
    </div>
    <div class="reading">
      if current.worsening == 0 {
        <strong>"As forecast"</strong>
        <small>"{@fit_as_forecast} on the list"</small>
      } else {
        <strong class="worse">"{current.worsening}% worse"</strong>
        <small>"{current.choices.size} of {@fit_as_forecast} left"</small>
      }
    </div>
  </section>
}
