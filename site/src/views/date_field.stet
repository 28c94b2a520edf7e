// The forecast's date, to read and to change.
import time { Date }
import widgets/toasts
import ../dating { name_of }
import ../state/calendar
import ../state/current
import ../state/saving

pub view DateField() {
  // The field is none while it's half filled in, which leaves the desk's date as it is.
  var entered: Date? = saving.desk.date
  var is_typing = false

  task follow_the_desk {
    restart on saving.desk.date

    @entered = saving.desk.date
  }

  fn save() {
    date = @entered else return

    // Each key changes the date, so typing "14" passes through the 1st.
    if @is_typing {
      saving.change_by_key(desk => desk.date = date)
    } else {
      saving.change(desk => desk.date = date)
    }
  }

  fn finish() {
    if @entered is none and saving.desk.date is some(date) {
      toasts.show(
        "That isn't a date, so the forecast is for {name_of(date, calendar.today)}.",
        kind: :error,
      )
    }

    @is_typing = false
    @entered = saving.desk.date
    saving.end_typing()
  }

  <div class="date">
    <label>
      "Date"
      <input
        type="date"
        max="9999-12-31"
        value={edit @entered}
        on.keydown={if event.key == "Enter" { finish() } else { @is_typing = true }}
        on.input={save()}
        on.blur={finish()}
      />
    </label>
    <span class="date-name" class.alarm={current.dating.warning() is not none}>
      if saving.desk.date is some(date) { {name_of(date, calendar.today)} } else { "No date yet" }
    </span>
  </div>
}
