// The chosen boat's name, speed and limits. Nothing changes until they're saved.
import editing { Draft }
import fields
import extra/data_table
import widgets/dialog
import ../job { Boat, Knots }
import ../limits { Activity }
import ../state/edits
import ../state/saving
import ../weather { Limit, WavesLimit, WindLimit }
import ./discarding { may_discard }
import ./name_field { NameField }

data LimitRow { activity: Activity, wind: WindLimit, waves: WavesLimit }
LimitRow is fields.Fields

data BoatEntry { name: Text, knots: Knots, rows: List<LimitRow> }

fn rows_of(boat: Boat) -> List<LimitRow> {
  Activity.all.map(activity => {
    limit = boat.limits.of(activity)
    LimitRow { activity, wind: limit.wind, waves: limit.waves }
  })
}

pub view BoatDialog(position: Size, on.close) {
  var seen = copy saving.desk.fleet[position]
  live opened = BoatEntry { name: @seen.name, knots: @seen.knots, rows: rows_of(@seen) }

  // allow(unchecked-edit): only what she changed is saved, as merge.stet says.
  var draft = Draft.of(@opened)

  live columns = [
    data_table.column("activity", "Activity", sortable: false, width: 130),
    data_table.column("wind", "Wind (m/s)", sortable: false, width: 72),
    data_table.column("waves", "Waves (m)", sortable: false, width: 72),
  ]
  live table = data_table.table(@opened.rows, row => row.activity.name, @columns, is_paged: false)

  fn save(entry: BoatEntry) {
    var boat = Boat { ..@seen, name: entry.name.trim(), knots: entry.knots }
    for row in entry.rows {
      boat.limits.set(row.activity, Limit { wind: row.wind, waves: row.waves })
    }

    edits.update_boat(position, @seen, boat)
    on.close()
  }

  <dialog.AlertDialog
    aria-label="Speed and limits"
    role="dialog"
    on.close={if await may_discard(@draft.value() != @opened) { await on.close() }}
  >
    <form edits={edit @draft} key={position} on.submit={save(form)}>
      <h2>"Speed and limits"</h2>
      <div class="pair">
        <div class="entry">
          <label>"Boat's name" <NameField longest={24} name={edit @draft.name}/></label>
        </div>
        <div class="entry">
          <label>
            "Speed in knots" <input required inputmode="numeric" value={edit @draft.knots}/>
          </label>
        </div>
      </div>
      <data_table.Table table={@table} label="Limits" cards={false}>
        view cell(row, field) {
          (at, label) = (Int(row.activity), row.activity.label)
          match field {
            "wind" => <input
              required
              inputmode="decimal"
              aria-label="{label}: wind limit"
              value={edit @draft.rows[at].wind}
            />
            "waves" => <input
              required
              inputmode="decimal"
              aria-label="{label}: waves limit"
              value={edit @draft.rows[at].waves}
            />
            else => <span class="activity" data-activity={row.activity.name}>{label}</span>
          }
        }
      </data_table.Table>
      <small class="muted">
        "Each activity is allowed up to these limits. The boat stands by while the crew works, so its sailing limits hold for the whole trip. The limits for leaving hold for as long as the crew is on the turbine."
      </small>
      <footer>
        <button type="button" on.click={on.close()}>"Cancel"</button>
        <button class="primary">"Save"</button>
      </footer>
    </form>
  </dialog.AlertDialog>
}
