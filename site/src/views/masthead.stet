// The page's title, its answer in a sentence, and the buttons that act on the whole desk.
import icons { Icon }
import widgets/toasts
import ../advice { tally }
import ../desk { Desk }
import ../state/advice_room
import ../state/calendar
import ../state/current
import ../state/edits
import ../state/planning
import ../state/saving
import ./seascape { Seascape }

pub view Masthead() {
  <header class="masthead">
    <div class="words">
      <h1>"Jobs for the Weather Window"</h1>
      <p class="tally" role="status">
        {tally(current.choices.size, current.backlog.size, current.worsening, current.dating)}
      </p>
      is_warning = current.dating.warning() is not none
      if is_warning or not current.backlog.is_empty() {
        <div class="room" data-held={if is_warning { none } else { advice_room.held_for }}>
          <p
            class="advice"
            class.out-of-date={is_warning}
            role={if is_warning { "alert" } else { none }}
          >
            {planning.advised}
          </p>
        </div>
      }
    </div>
    <div class="tools">
      <button
        class="ghost icon"
        aria-label="Undo"
        data-tip="Undo"
        disabled={not saving.can_undo}
        on.click={edits.undo()}
      >
        <Icon name={icons.undo_2}/>
      </button>
      <button
        class="ghost icon"
        aria-label="Redo"
        data-tip="Redo"
        disabled={not saving.can_redo}
        on.click={edits.redo()}
      >
        <Icon name={icons.redo_2}/>
      </button>
      <button
        class="ghost"
        disabled={saving.desk.is_sample(calendar.today)}
        on.click={start_over()}
      >
        "Start over"
      </button>
    </div>
    <Seascape/>
  </header>
}

fn start_over() {
  sample = Desk.sample(calendar.checked_today())
  saving.change(desk => desk = desk.replaced_by(sample))
  current.set_worsening(0)
  toasts.show("The sample day is back. Undo brings back yours.")
}
