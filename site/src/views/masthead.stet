// The page's title, its answer in a sentence, and the buttons that act on the whole desk.
import icons { Icon }
import widgets/toasts
import ../advice { tally }
import ../calendar
import ../desk { Desk }
import ../state
import ./seascape { Seascape }

pub view Masthead() {
  <header class="masthead">
    <div class="words">
      <h1>"Jobs for the Weather Window"</h1>
      <p class="tally" role="status">
        {tally(state.choices.size, state.backlog.size, state.worsening, state.dating)}
      </p>
      is_warning = state.dating.warning() is not none
      if is_warning or not state.backlog.is_empty() {
        <div class="room" data-held={if is_warning { none } else { state.advice_when_grabbed }}>
          <p
            class="advice"
            class.out-of-date={is_warning}
            role={if is_warning { "alert" } else { none }}
          >
            {state.advised}
          </p>
        </div>
      }
    </div>
    <div class="tools">
      <button
        class="ghost icon"
        aria-label="Undo"
        data-tip="Undo"
        disabled={not state.can_undo}
        on.click={state.step_back()}
      >
        <Icon name={icons.undo_2}/>
      </button>
      <button
        class="ghost icon"
        aria-label="Redo"
        data-tip="Redo"
        disabled={not state.can_redo}
        on.click={state.step_forward()}
      >
        <Icon name={icons.redo_2}/>
      </button>
      <button class="ghost" disabled={state.desk.is_sample(calendar.today)} on.click={start_over()}>
        "Start over"
      </button>
    </div>
    <Seascape/>
  </header>
}

fn start_over() {
  sample = Desk.sample(calendar.checked_today())
  state.change(desk => desk = desk.replaced_by(sample))
  state.set_worsening(0)
  toasts.show("The sample day is back. Undo brings back yours.")
}
