// The form for adding a job or changing one. Nothing changes until it's saved.
import editing { Draft }
import widgets/dialog
import widgets/toasts
import ../job { Job }
import ../plan { Stage }
import ../state/current
import ../state/edits
import ./discarding { may_discard }
import ./name_field { NameField }
import ./skill_chips { SkillChips }
import ./work_editor { StageRow, WorkEditor, rows_of }

type Editing = new_job | existing(Job)

var editing: Editing? = none

pub fn open_new() { @editing = :new_job }
pub fn open(job: Job) { @editing = :existing(job) }

const blank_job = Job {
  id: 0,
  title: "",
  turbine: "",
  miles: 20,
  percent_lost: 50,
  hands: 2,
  skills: [],
  work: [Stage { name: "Do the repair", activity: :inside, length: 8, can_pause: true }],
}

pub view JobEditor() {
  match @editing {
    none => {}
    some(:new_job) => <JobForm key="new" heading="Add a job" job={blank_job} on.save={add(value)}/>
    some(:existing(job)) => <JobForm
      key={job.id}
      heading="Edit job"
      job={job}
      on.save={edits.update_job(job, value)}
    />
  }
}

// The new row may be far down the page, so the toast says where it went.
fn add(job: Job) {
  edits.add_job(job)
  added = current.backlog.last() else return
  toasts.show(match current.choices.find_where(choice => choice.job.id == added.id) {
    some(at) => "“{job.title}” fits, at number {at + 1}."
    none => "“{job.title}” is added, but doesn't fit."
  })
}

// The stages are edited as `work`, where they have ids, and not in the job.
data JobEntry { job: Job, work: List<StageRow> }

view JobForm(heading: Str, job: Job, on.save: Job) {
  live opened = JobEntry { job, work: rows_of(job.work) }

  // allow(unchecked-edit): only what she changed is saved, as merge.stet says.
  var draft = Draft.of(@opened)

  fn save(entry: JobEntry) {
    on.save(Job {
      ..entry.job,
      title: entry.job.title.trim(),
      turbine: entry.job.turbine.trim(),
      work: entry.work.map(row => Stage { ..row.stage, name: row.stage.name.trim() }),
    })

    @editing = none
  }

  <dialog.AlertDialog
    class="editor"
    role="dialog"
    aria-label={heading}
    on.close={if await may_discard(@draft.value() != @opened) { @editing = none }}
  >
    <form edits={edit @draft} key={job.id} on.submit={save(form)}>
      <h2>{heading}</h2>
      <div class="fields">
        <div class="entry title-field">
          <label>"Job" <NameField longest={60} name={edit @draft.job.title}/></label>
        </div>
        <div class="entry turbine-field">
          <label>"Turbine" <NameField longest={24} name={edit @draft.job.turbine}/></label>
        </div>
        <div class="entry">
          <label>
            "Nautical miles out" <input required inputmode="numeric" value={edit @draft.job.miles}/>
          </label>
        </div>
        <div class="entry">
          <label>
            "Percent of output lost"
            <input required inputmode="numeric" value={edit @draft.job.percent_lost}/>
          </label>
        </div>
        <div class="entry">
          <label>
            "Technicians needed" <input required inputmode="numeric" value={edit @draft.job.hands}/>
          </label>
        </div>
      </div>
      <SkillChips
        legend="Skills needed"
        skills={@draft.job.skills.value() else panic("a skill is only ever ticked")}
        on.pick={@draft.job.skills.set(value)}
      />
      <WorkEditor rows={edit @draft.work}/>
      <footer>
        <button type="button" on.click={@editing = none}>"Cancel"</button>
        <button class="primary">"Save"</button>
      </footer>
    </form>
  </dialog.AlertDialog>
}
