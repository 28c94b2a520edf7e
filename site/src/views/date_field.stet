// The forecast's date, to read and to change.
import time { Date }
import widgets/toasts
import ../calendar
import ../dating { name_of }
import ../state

pub view DateField() {
  // The field is none while it's half filled in, which leaves the desk's date as it is.
  var entered: Date? = state.desk.date
  var is_typing = false

  task follow_the_desk {
    restart on state.desk.date

    @entered = state.desk.date
  }

  fn save() {
    date = @entered else return
    if @is_typing { state.type_date(date) } else { state.change(desk => desk.date = date) }
  }

  fn finish() {
    if @entered is none and state.desk.date is some(date) {
      toasts.show(
        "That isn't a date, so the forecast is for {name_of(date, calendar.today)}.",
        kind: :error,
      )
    }

    @is_typing = false
    @entered = state.desk.date
    state.end_typing()
  }

  <div class="date">
    <label>
      "Date"
      <input
        type="date"
        max="9999-12-31"
        value={edit @entered}
        on.keydown={if event.key == "Enter" { finish() } else { @is_typing = true }}
        on.input={save()}
        on.blur={finish()}
      />
    </label>
    <span class="date-name" class.alarm={state.dating.warning() is not none}>
      if state.desk.date is some(date) { {name_of(date, calendar.today)} } else { "No date yet" }
    </span>
  </div>
}
