// Undo can't bring back a form that was never saved, and Escape is easy to press once too often.
// A form edits a Draft, which holds even text that it won't take. A field that's tied to a plain
// var would neither count such text as a change, nor still have it after Keep editing.
import widgets/dialog

pub fn may_discard(is_changed: Bool) -> Bool {
  if not is_changed { return true }
  await dialog.confirm(
    "Discard your changes?",
    accept: "Discard",
    decline: "Keep editing",
    is_destructive: true,
  )
}
