import widgets/dialog
import widgets/shortcuts
import widgets/toasts
import widgets/tooltips
import ./state/drawing
import ./state/edits
import ./state/saving
import ./views/day_panel { DayPanel }
import ./views/forecast_panel { ForecastPanel }
import ./views/job_editor { JobEditor }
import ./views/job_list { JobList }
import ./views/masthead { Masthead }
import ./views/setup_panels { SetupLink, SetupPanels }
import ./views/worse_slider { WorseSlider }

type Action = undo | redo

const commands = [
  shortcuts.Command { id: Action.undo, label: "Undo", keys: "mod+z" },
  shortcuts.Command { id: Action.redo, label: "Redo", keys: "mod+shift+z" },
]

view Page() {
  var listener = shortcuts.Listener()

  fn press(event: KeyEvent) {
    if event.key == "Escape" { drawing.cancel() }
    chosen = @listener.press(event, commands) else return
    match chosen {
      :undo => edits.undo()
      :redo => edits.redo()
    }
  }

  <div class="page" on.keydown={press(event)}>
    <Masthead/>
    <SetupPanels/>
    <main class="board">
      if saving.is_unreadable {
        <p class="alert warning" role="alert">
          "What was saved here couldn't be read, so this is the sample day. Check the boat's limits before you rely on it."
        </p>
      }
      <SetupLink/>
      <ForecastPanel/>
      <WorseSlider/>
      <DayPanel/>
      <JobList/>
    </main>
    <JobEditor/>
    <dialog.ConfirmDialog/>
    <toasts.ToastList/>
    <tooltips.Tooltips/>
  </div>
}
