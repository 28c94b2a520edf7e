// The forecast as numbers, to type in or to paste from a spreadsheet.
import extra/data_table
import extra/data_table/cells { Cell }
import extra/data_table/grid
import widgets/dialog
import ../clock { hours_in_day, time_of_hour }
import ../merge { merged_weather }
import ../state/saving
import ./hour_row { HourRow }
import ./sheet_message { sheet_message }

pub view ForecastSheet(on.close) {
  live rows = List.filled_by(hours_in_day, hour => {
    weather = saving.desk.forecast.hours[hour]
    HourRow { hour, time: time_of_hour(hour), wind: "{weather.wind}", waves: "{weather.waves}" }
  })

  live columns = [
    data_table.column("time", "From", sortable: false, width: 72),
    data_table.column("wind", "Wind (m/s)", sortable: false, width: 96, numeric: true),
    data_table.column("waves", "Waves (m)", sortable: false, width: 96, numeric: true),
  ]
  live table = data_table.table(@rows, row => row.time, @columns, is_paged: false)
  live cursor = grid.cursor(@table, can_edit: (_, _) => true, on.edit: keep(value))
  live message = sheet_message(@cursor.news, @cursor.editing)

  task start_at_the_wind {
    @cursor.go_to(Cell { line: 0, column: 1 })
    Window.focus(@cursor.id)
  }

  fn keep(edits: [grid.Edit<HourRow>]) {
    @message.hear_of_an_entry()
    save(edits)
  }

  // An edit that won't do holds the sheet open, so that she can mend it or give it up.
  fn finish() {
    if @cursor.keep() { on.close() } else { Window.focus(@cursor.editor_id) }
  }

  <dialog.Sheet side={:left} aria-label="Hourly forecast" on.close={finish()}>
    <h2>"Hourly forecast"</h2>
    <small class="muted">
      "Pick a cell and type, or paste two columns from a spreadsheet. Give the worst that's expected in each of the 24 hours. Numbers are rounded up to a tenth."
    </small>
    <grid.Grid table={@table} cursor={@cursor} label="Wind and waves" class="hours"/>
    <p class="news" role="status">{@message.text}</p>
    <footer>
      <button class="primary" on.click={finish()}>"Done"</button>
    </footer>
  </dialog.Sheet>
}

// A paste may change many hours, and is one step for Undo.
fn save(edits: [grid.Edit<HourRow>]) {
  saving.change(desk => {
    for change in edits {
      edit saved = desk.forecast.hours[change.after.hour]
      saved = merged_weather(change.before.weather(), change.after.weather(), saved)
    }
  })
}
