// Puts a briefing on the clipboard.
import widgets/toasts
import ../dating { Dating }
import ../state/calendar
import ../state/saving

// `text_for` is given the date as it stands now, which the page can be a moment behind.
pub fn copy_briefing(text_for: fn(Dating) -> Text) {
  text = text_for(Dating { date: saving.desk.date, today: calendar.checked_today() })
  if await Clipboard.write(text) {
    toasts.show("The briefing is copied.", kind: :success)
  } else {
    toasts.show("This browser wouldn't copy the briefing.", kind: :error)
  }
}
