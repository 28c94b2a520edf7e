// The form for adding a job or changing one. Nothing changes until it's saved.
import widgets/dialog
import widgets/toasts
import ../job { Job }
import ../plan { Stage }
import ../state
import ./discarding { may_discard }
import ./skill_chips { SkillChips }
import ./work_editor { WorkEditor, drafts_of }

type Editing = new_job | existing(Job)

var editing: Editing? = none

pub fn open_new() { @editing = :new_job }
pub fn open(job: Job) { @editing = :existing(job) }

const blank_job = Job {
  id: 0,
  title: "",
  turbine: "",
  miles: 20,
  percent_lost: 50,
  hands: 2,
  skills: [],
  work: [Stage { name: "Do the repair", activity: :inside, length: 8, can_pause: true }],
}

pub view JobEditor() {
  match @editing {
    none => {}
    some(:new_job) => <JobForm key="new" heading="Add a job" job={blank_job} on.save={add(value)}/>
    some(:existing(job)) => <JobForm
      key={job.id}
      heading="Edit job"
      job={job}
      on.save={state.update_job(job, value)}
    />
  }
}

// The new row may be far down the page, so the toast says where it went.
fn add(job: Job) {
  state.add_job(job)
  added = state.backlog.last() else return
  toasts.show(match state.choices.find_where(choice => choice.job.id == added.id) {
    some(at) => "“{job.title}” fits, at number {at + 1}."
    none => "“{job.title}” is added, but doesn't fit."
  })
}

view JobForm(heading: Str, job: Job, on.save: Job) {
  var draft = copy job
  var work = drafts_of(job.work)

  fn edited() -> Job {
    Job {
      ..@draft,
      title: @draft.title.trim(),
      turbine: @draft.turbine.trim(),
      work: @work.map(row => Stage { ..row.stage, name: row.stage.name.trim() }),
    }
  }

  fn save() {
    on.save(edited())
    @editing = none
  }

  <dialog.AlertDialog
    class="editor"
    role="dialog"
    aria-label={heading}
    on.close={if await may_discard(edited() != job) { @editing = none }}
  >
    <form on.submit={save()}>
      <h2>{heading}</h2>
      <div class="fields">
        <label class="title-field">
          "Job" <input required pattern=".*\\S.*" maxlength="60" value={edit @draft.title}/>
        </label>
        <label>
          "Turbine" <input required pattern=".*\\S.*" maxlength="8" value={edit @draft.turbine}/>
        </label>
        <label>
          "Nautical miles out" <input required inputmode="numeric" value={edit @draft.miles}/>
        </label>
        <label>
          "Percent of output lost"
          <input required inputmode="numeric" value={edit @draft.percent_lost}/>
        </label>
        <label>
          "Technicians needed" <input required inputmode="numeric" value={edit @draft.hands}/>
        </label>
      </div>
      <SkillChips legend="Skills needed" skills={@draft.skills} on.pick={@draft.skills = value}/>
      <WorkEditor rows={edit @work}/>
      <footer>
        <button type="button" on.click={@editing = none}>"Cancel"</button>
        <button class="primary">"Save"</button>
      </footer>
    </form>
  </dialog.AlertDialog>
}
