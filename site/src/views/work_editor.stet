// The stages of a job's work, to change and put in order.
import editing { Draft }
import icons { Icon }
import extra/sortable { Sortable }
import ../clock { length_of }
import ../limits { Activity }
import ../plan { Stage }
import ./name_field { NameField }

// A stage has no identity of its own, so it's lent an id while it can be moved about.
pub data StageRow { key id: Int, stage: Stage }

pub fn rows_of(stages: [Stage]) -> List<StageRow> {
  List.filled_by(stages.size, i => StageRow { id: i, stage: stages[i] })
}

fn id_of(row: Draft<StageRow>) -> Int { row.id.value() else panic("an id is never typed") }

// Sailing and the transfers are added to every job, so they aren't offered here.
const work_activities = [Activity.lifting, Activity.inside, Activity.outside]
const longest_offered = 48

pub view WorkEditor(edit rows: Draft<List<StageRow>>) {
  fn add_stage() {
    id = (@rows.map(id_of).max() else 0) + 1
    @rows.add().set(StageRow { id, stage: Stage { name: "", activity: :inside, length: 4 } })
  }

  fn reorder(move: sortable.Move<Int>) {
    var ids = @rows.map(id_of)
    move.apply(edit ids, id => id)
    @rows.sort_by(row => ids.find(id_of(row)) else panic("a move keeps every row"))
  }

  <div class="work">
    <p>
      "Work on the turbine "
      <small class="muted">"Sailing, climbing aboard and leaving are added for you."</small>
    </p>
    <Sortable
      items={@rows[..]}
      id={id_of}
      name={row => row.stage.name.text()}
      label="Stages"
      by_handle_only
      on.move={reorder(value)}
    >
      view row(row) {
        at = @rows.find_where(other => id_of(other) == id_of(row)) else return
        <StageFields
          number={at + 1}
          stage={edit @rows[at].stage}
          can_remove={@rows.size > 1}
          on.remove={@rows.retain(other => id_of(other) != id_of(row))}
        />
      }
    </Sortable>
    <button type="button" class="small" on.click={add_stage()}>
      <Icon name={icons.plus}/>"Add a stage"
    </button>
  </div>
}

view StageFields(number: Int, edit stage: Draft<Stage>, can_remove: Bool, on.remove) {
  <div class="stage-fields">
    <NameField
      longest={40}
      name={edit @stage.name}
      placeholder="What's done"
      aria-label="Stage {number}: name"
    />
    <select aria-label="Stage {number}: activity" value={edit @stage.activity}>
      for activity in work_activities { <option value={activity.name}>{activity.label}</option> }
    </select>
    <select aria-label="Stage {number}: length" value={edit @stage.length}>
      for length in 1..=longest_offered { <option value="{length}">{length_of(length)}</option> }
    </select>
    <label>
      <input
        type="checkbox"
        aria-label="Stage {number}: can pause"
        checked={edit @stage.can_pause}
      />
      "Can pause"
    </label>
    <button
      type="button"
      class="ghost icon"
      aria-label="Remove stage {number}"
      disabled={not can_remove}
      on.click={on.remove()}
    >
      <Icon name={icons.x}/>
    </button>
  </div>
}
