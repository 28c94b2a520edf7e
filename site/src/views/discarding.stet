// Undo can't bring back a form that was never saved, and Escape is easy to press once too often.
import widgets/dialog

pub fn may_discard(is_changed: Bool) -> Bool {
  if not is_changed { return true }
  await dialog.confirm(
    "Discard your changes?",
    accept: "Discard",
    decline: "Keep editing",
    is_destructive: true,
  )
}
