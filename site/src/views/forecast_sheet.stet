// The forecast as numbers, to type in or to paste from a spreadsheet.
import fields
import extra/data_table
import extra/data_table/cells { Cell }
import extra/data_table/grid
import widgets/dialog
import widgets/toasts
import ../clock { hours_in_day, time_of_hour }
import ../merge { merged_weather }
import ../state
import ../weather { Waves, Weather, Wind }

data HourRow { hour: Size, time: Text, wind: Wind, waves: Waves }
HourRow is fields.Fields

fn HourRow.weather(self) -> Weather { Weather { wind: @wind, waves: @waves } }

pub view ForecastSheet(on.close) {
  live rows = List.filled_by(hours_in_day, hour => {
    weather = state.desk.forecast.hours[hour]
    HourRow { hour, time: time_of_hour(hour), wind: weather.wind, waves: weather.waves }
  })

  live columns = [
    data_table.column("time", "From", sortable: false, width: 72),
    data_table.column("wind", "Wind (m/s)", sortable: false, width: 96),
    data_table.column("waves", "Waves (m)", sortable: false, width: 96),
  ]
  live table = data_table.table(@rows, row => row.time, @columns, is_paged: false)
  live cursor = grid.cursor(@table, can_edit: (_, _) => true, on.edit: save(value))

  task start_at_the_wind {
    @cursor.go_to(Cell { line: 0, column: 1 })
    Window.focus(@cursor.id)
  }

  <dialog.Sheet side={:left} aria-label="Hourly forecast" on.close={on.close()}>
    <h2>"Hourly forecast"</h2>
    <small class="muted">
      "Pick a cell and type, or paste two columns from a spreadsheet. Give the worst that's expected in each of the 24 hours, to one decimal."
    </small>
    <grid.Grid table={@table} cursor={@cursor} label="Wind and waves" class="hours"/>
    <footer>
      <button class="primary" on.click={if @cursor.keep() { on.close() }}>
        "Done"
      </button>
    </footer>
  </dialog.Sheet>
}

// A paste may change many hours, and is one step for Undo.
fn save(edits: [grid.Edit<HourRow>]) {
  // If the times were merely skipped, a paste that began on one would put its waves in as wind.
  if edits.any(change => change.after.time != change.before.time) {
    toasts.show("The times are fixed, so nothing was changed. Start at a wind cell.", kind: :error)
    return
  }

  state.change(desk => {
    for change in edits {
      edit saved = desk.forecast.hours[change.after.hour]
      saved = merged_weather(change.before.weather(), change.after.weather(), saved)
    }
  })
}
