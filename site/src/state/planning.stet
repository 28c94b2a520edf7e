// The voyage that's proposed as things stand, and the advice about it.
//
// An older voyage is never shown, since one for other weather or entries may not be safe. So
// there's none while the worker is busy, and an Answer only gives its proposal for just what it was
// asked.
import worker
import ../advice { advice }
import ../answer { Answer }
import ../job { Job }
import ../proposal { Proposal, proposal_for }
import ./current

pub live proposal: Proposal? = match @at_once {
  :found(found) => found
  :too_long => @answer?.if_for(current.survey, current.worsening)
}

pub live advised = advice(@proposal, current.choices, current.setup.days_to_next, current.dating)

pub fn is_in_voyage(job: Job) -> Bool {
  @proposal is some(it) and it.voyage.teams.any(team => team.job.id == job.id)
}

// Nearly every voyage is found within this many steps, which take a few milliseconds. One that
// isn't, as when many jobs save just the same, is left to a worker, so that dragging stays smooth.
const patience = 25_000

type Search = found(Proposal?) | too_long

live at_once: Search = :found(proposal_for(current.board, current.survey, patience)) catch _ {
  :too_long
}

var answer: Answer? = none

task plan_in_a_worker {
  run while @at_once is :too_long
  restart on current.survey, current.worsening

  // Nothing is begun until a drag pauses.
  await sleep(100ms)
  (survey, percent) = (copy current.survey, current.worsening)
  @answer = await worker.run(() => Answer(survey, percent)) else Answer(survey, percent)
}
