// What the lead has entered, and what follows from it.
import storage
import time { Date }
import worker
import extra/undo
import ./advice { advice }
import ./board { Board, Survey, as_drawn }
import ./calendar
import ./dating { Dating, day_after }
import ./desk { Desk }
import ./job { Boat, Job }
import ./merge { merged_boat, merged_job }
import ./proposal { Proposal, proposal_for, proposal_however_long }
import ./samples { Outlook }
import ./stroke { Point, Stroke }
import ./weather { Measure, Worsening }

var history = undo.History<Desk>.new(max_steps: 200)

var first_desk = Desk.sample(calendar.today)

// Undoing after another tab's change would erase that change, so the history starts over.
live store = storage.slot("desk", @first_desk, on.outside_change: @history.clear())

// If a first visit saved nothing, each later one would date the same forecast afresh.
task keep_first_visit {
  if @store.found is none and not @store.is_unreadable {
    @store.change(_ => {})
  }
}

pub live desk = @store.value
pub live is_unreadable = @store.is_unreadable
pub live dating = Dating { date: @desk.date, today: calendar.today }
pub live can_undo = @history.can_undo()
pub live can_redo = @history.can_redo()

// A line that's being drawn on the forecast. The page follows it, but it's only kept once it ends.
pub var stroke: Stroke? = none
var drawing_pointer = 0

// The slider's position.
pub var worsening: Worsening = 0

live drawn_desk = as_drawn(@desk, @stroke)
pub live survey = Survey(@drawn_desk)
live board = Board(@survey, @worsening)

pub live backlog = @desk.backlog.jobs

// `as_forecast` is what was entered, and `setup` is that with the slider applied.
pub live as_forecast = @survey.as_forecast
pub live setup = @board.setup

// By job id, for the jobs that fit the forecast as it was entered.
pub live margins = @survey.margins

pub live choices = @board.choices
pub live lost = @board.lost
pub live left_off = @board.left_off

// Nearly every day is found within this many steps, which take a few milliseconds. One that isn't,
// as when many jobs save just the same, is left to a worker, so that dragging stays smooth.
const patience = 25_000

type Planning = done(Proposal?) | under_way

live at_once: Planning = :done(proposal_for(@board, @survey, patience)) catch _ { :under_way }

// The worker's answer, with what it was asked.
data Answer { survey: Survey, worsening: Worsening, proposal: Proposal? }

var answer: Answer? = none

task plan_in_a_worker {
  run while @at_once is :under_way
  restart on @survey, @worsening

  // Nothing is begun until a drag pauses.
  await sleep(100ms)
  (entered, percent) = (copy @survey, @worsening)
  @answer = await worker.run(() => answer_for(entered, percent)) else answer_for(entered, percent)
}

fn answer_for(entered: Survey, percent: Worsening) -> Answer {
  found = proposal_however_long(Board(entered, percent), entered)
  Answer { survey: entered, worsening: percent, proposal: found }
}

// A day for any other weather or entries may not be safe, so it's never shown meanwhile.
live planning: Planning = match @answer {
  some(it) if @at_once is :under_way and it.worsening == @worsening and it.survey == @survey =>
    :done(it.proposal)
  else => @at_once
}

pub live proposal: Proposal? = if @planning is :done(found) { found } else { none }
pub live advised = advice(@proposal, @choices, @setup.days_to_next, @dating)

pub fn is_in_voyage(job: Job) -> Bool {
  @proposal is some(it) and it.voyage.teams.any(team => team.job.id == job.id)
}

// The advice as it was when a chart or the slider was taken hold of. It keeps its room until she
// lets go, since a longer or a shorter one would move what she's dragging.
pub var advice_when_grabbed: Text? = none

pub fn grab() { @advice_when_grabbed = @advised }
pub fn let_go() { @advice_when_grabbed = none }

pub fn set_worsening(percent: Worsening) { @worsening = percent }

// Saves a change to the desk, as one step for Undo. It's given the newest desk, and mustn't put
// back anything that the page read from an older one.
pub fn change(make_change: pure fn(edit Desk)) {
  before = save(make_change)
  if @desk != before { @history.record(before) }
}

// Returns the desk that was changed, which another tab may only just have saved.
fn save(make_change: pure fn(edit Desk)) -> Desk {
  @store.change(it => {
    found = copy it
    make_change(edit it)
    found
  })
}

// The desk as the last key left it, while a date is being typed.
var typed_desk: Desk? = none

// Each key changes the date, so typing "14" passes through the 1st. They're all one step for Undo.
pub fn type_date(date: Date) {
  before = save(it => it.date = date)
  if @desk == before { return }
  if @typed_desk != before { @history.record(before) }
  @typed_desk = @desk
}

pub fn end_typing() { @typed_desk = none }

pub fn step_back() {
  cancel_stroke()
  var restored = copy @desk
  if @history.undo(edit restored) { restore(restored) }
}

pub fn step_forward() {
  cancel_stroke()
  var restored = copy @desk
  if @history.redo(edit restored) { restore(restored) }
}

// If another tab has changed the desk unheard, its change stays, and the history starts over.
fn restore(restored: Desk) {
  seen = copy @desk
  @store.change(it => if it == seen { it = it.replaced_by(restored) })
}

pub fn choose_sample(outlook: Outlook) {
  tomorrow = day_after(calendar.checked_today())
  change(it => it = Desk { ..it, forecast: outlook.forecast(), date: tomorrow })
}

pub fn update_boat(position: Size, seen: Boat, edited: Boat) {
  change(it => it.fleet[position] = merged_boat(seen, edited, it.fleet[position]))
}

pub fn add_job(job: Job) { change(it => it.backlog.add(job)) }
pub fn remove_job(id: Int) { change(it => it.backlog.remove(id)) }
pub fn mark_job(id: Int, is_left_out: Bool) { change(it => it.backlog.mark(id, is_left_out)) }

pub fn update_job(seen: Job, edited: Job) {
  change(it => {
    saved = it.backlog.jobs.first_where(job => job.id == seen.id) else seen
    it.backlog.update(merged_job(seen, edited, saved))
  })
}

// Other pointers are ignored until the line ends, since they may be on another chart's scale.
pub fn is_drawing(pointer: Int) -> Bool { @stroke is not none and @drawing_pointer == pointer }

pub fn begin_stroke(pointer: Int, measure: Measure, point: Point) {
  if @stroke is not none and not is_drawing(pointer) { return }
  grab()
  @drawing_pointer = pointer
  @stroke = Stroke(measure, point)
}

pub fn extend_stroke(point: Point) {
  if edit @stroke is some(drawn) { drawn.extend_to(point) }
}

pub fn end_stroke() {
  let_go()
  if replace(edit @stroke, none) is some(drawn) {
    change(it => it.forecast = drawn.over(it.forecast))
  }
}

pub fn cancel_stroke() {
  let_go()
  @stroke = none
}
