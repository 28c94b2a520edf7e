// The forecast as numbers, to type in or to paste from a spreadsheet.
import fields
import extra/data_table
import extra/data_table/cells { Cell }
import extra/data_table/grid
import widgets/dialog
import ../clock { hours_in_day, time_of_hour }
import ../merge { merged_weather }
import ../state
import ../typed_weather { read_waves, read_wind }
import ../weather { Weather }

// The cells are text, so that the grid takes any decimals. It refuses a whole paste at the first of
// these conditions that a row breaks. They're on the row, and the numbers are optional, since the
// grid would otherwise refuse a blank without saying what's needed.
data HourRow { hour: Size, time: Text, wind: Text?, waves: Text? }
  // If the times were merely skipped, a paste that began on one would put its waves in as wind.
  where time == time_of_hour(hour), "From: the times are fixed, so start at a wind cell.",
    read_wind(wind else "") is not none, "Wind (m/s): needs a number from 0 to 60.",
    read_waves(waves else "") is not none, "Waves (m): needs a number from 0 to 20."

HourRow is fields.Fields

fn HourRow.weather(self) -> Weather {
  Weather {
    wind: read_wind(@wind else "") else panic("a row's wind can be read"),
    waves: read_waves(@waves else "") else panic("a row's waves can be read"),
  }
}

pub view ForecastSheet(on.close) {
  live rows = List.filled_by(hours_in_day, hour => {
    weather = state.desk.forecast.hours[hour]
    HourRow { hour, time: time_of_hour(hour), wind: "{weather.wind}", waves: "{weather.waves}" }
  })

  live columns = [
    data_table.column("time", "From", sortable: false, width: 72),
    data_table.column("wind", "Wind (m/s)", sortable: false, width: 96, numeric: true),
    data_table.column("waves", "Waves (m)", sortable: false, width: 96, numeric: true),
  ]
  live table = data_table.table(@rows, row => row.time, @columns, is_paged: false)
  live cursor = grid.cursor(@table, can_edit: (_, _) => true, on.edit: {
    @dropped = ""
    save(value)
  })

  // Going to another cell drops an edit that won't do, and it's still needed to say why.
  var last_edit: grid.Editing<HourRow>? = none

  task remember_the_edit {
    restart on @cursor.editing

    if @cursor.editing is some(editing) { @last_edit = editing }
  }

  // Opening a cell clears the grid's news, so a double click would drop an edit without a word.
  var dropped = ""

  task remember_what_was_dropped {
    restart on @cursor.news

    if @cursor.news.is_empty() { return }
    @dropped = if is_about_a_drop(@cursor.news) { news_of(@cursor.news, @last_edit) } else { "" }
  }

  task start_at_the_wind {
    @cursor.go_to(Cell { line: 0, column: 1 })
    Window.focus(@cursor.id)
  }

  // An edit that won't do holds the sheet open, so that she can mend it or give it up.
  fn finish() {
    if @cursor.keep() { on.close() } else { Window.focus(@cursor.editor_id) }
  }

  <dialog.Sheet side={:left} aria-label="Hourly forecast" on.close={finish()}>
    <h2>"Hourly forecast"</h2>
    <small class="muted">
      "Pick a cell and type, or paste two columns from a spreadsheet. Give the worst that's expected in each of the 24 hours. Numbers are rounded up to a tenth."
    </small>
    <grid.Grid table={@table} cursor={@cursor} label="Wind and waves" class="hours"/>
    <p class="news" role="status">
      if @cursor.news.is_empty() { {@dropped} } else { {news_of(@cursor.news, @last_edit)} }
    </p>
    <footer>
      <button class="primary" on.click={finish()}>"Done"</button>
    </footer>
  </dialog.Sheet>
}

fn is_about_a_drop(news: Str) -> Bool { news.ends_with("wasn't kept.") }

// The grid only names the hour when it refuses a paste, so this adds it for a typed cell.
fn news_of(news: Str, last_edit: grid.Editing<HourRow>?) -> Text {
  editing = last_edit else return news
  if editing.problem == news { return "In {editing.record.time}, {news}" }
  if not is_about_a_drop(news) { return news }

  var cells = Map.of(fields.values(editing.record), cell => (cell.name, cell.text))
  cells[editing.column.field] = editing.text
  problem =
    fields.inspect<HourRow>(cells).filter_map(field => field.problem).first() else return news
  "{news} In {editing.record.time}, {problem}"
}

// A paste may change many hours, and is one step for Undo.
fn save(edits: [grid.Edit<HourRow>]) {
  state.change(desk => {
    for change in edits {
      edit saved = desk.forecast.hours[change.after.hour]
      saved = merged_weather(change.before.weather(), change.after.weather(), saved)
    }
  })
}
