// What the lead can do to the desk, where that's more than setting one of its fields.
import ../dating { day_after }
import ../desk { Desk }
import ../job { Boat, Job }
import ../merge { merged_boat, merged_job }
import ../samples { Outlook }
import ./calendar
import ./drawing
import ./saving { change }

pub fn choose_sample(outlook: Outlook) {
  tomorrow = day_after(calendar.checked_today())
  change(it => it = Desk { ..it, forecast: outlook.forecast(), date: tomorrow })
}

pub fn update_boat(position: Size, seen: Boat, edited: Boat) {
  change(it => it.fleet[position] = merged_boat(seen, edited, it.fleet[position]))
}

pub fn add_job(job: Job) { change(it => it.backlog.add(job)) }
pub fn remove_job(id: Int) { change(it => it.backlog.remove(id)) }
pub fn mark_job(id: Int, is_left_out: Bool) { change(it => it.backlog.mark(id, is_left_out)) }

pub fn update_job(seen: Job, edited: Job) {
  change(it => {
    saved = it.backlog.jobs.first_where(job => job.id == seen.id) else seen
    it.backlog.update(merged_job(seen, edited, saved))
  })
}

// Undo and Redo give up a line that's being drawn, or it would land on the desk that they put back.
pub fn undo() {
  drawing.cancel()
  saving.step_back()
}

pub fn redo() {
  drawing.cancel()
  saving.step_forward()
}
