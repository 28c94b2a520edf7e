// The desk that's saved in the browser, and the history of its changes for Undo.
import storage
import extra/undo
import ../desk { Desk }
import ./calendar

var history = undo.History<Desk>.new(max_steps: 200)

var first_desk = Desk.sample(calendar.today)

// Undoing after another tab's change would erase that change, so the history starts over.
live store = storage.slot("desk", @first_desk, on.outside_change: @history.clear())

// If a first visit saved nothing, each later one would date the same forecast afresh.
task keep_first_visit {
  if @store.found is none and not @store.is_unreadable {
    @store.change(_ => {})
  }
}

pub live desk = @store.value
pub live is_unreadable = @store.is_unreadable

// Saves a change to the desk, as one step for Undo. It's given the newest desk, and mustn't put
// back anything that the page read from an older one.
pub fn change(make_change: pure fn(edit Desk)) {
  before = save(make_change)
  if @desk != before { @history.record(before) }
}

// The desk as the last key left it, while something is being typed.
var typed_desk: Desk? = none

// The same for a field that's saved at each key. Its changes are all one step until `end_typing`.
pub fn change_by_key(make_change: pure fn(edit Desk)) {
  before = save(make_change)
  if @desk == before { return }
  if @typed_desk != before { @history.record(before) }
  @typed_desk = @desk
}

pub fn end_typing() { @typed_desk = none }

// Returns the desk that was changed, which another tab may only just have saved.
fn save(make_change: pure fn(edit Desk)) -> Desk {
  @store.change(it => {
    found = copy it
    make_change(edit it)
    found
  })
}

pub live can_undo = @history.can_undo()
pub live can_redo = @history.can_redo()

pub fn step_back() {
  var restored = copy @desk
  if @history.undo(edit restored) { restore(restored) }
}

pub fn step_forward() {
  var restored = copy @desk
  if @history.redo(edit restored) { restore(restored) }
}

// If another tab has changed the desk unheard, its change stays, and the history starts over.
fn restore(restored: Desk) {
  seen = copy @desk
  @store.change(it => if it == seen { it = it.replaced_by(restored) })
}
