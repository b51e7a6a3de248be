// Turns road survey readings into stretches of grading, new gravel and drainage work.
import widgets/shortcuts { Command }
import widgets/toasts
import widgets/tooltips
import ./diagram/diagram { Diagram }
import ./panels/clause_list { ClauseList }
import ./forms/reading_form { ReadingDialog }
import ./panels/lists { Lists }
import ./panels/masthead { Masthead }
import ./panels/totals { Totals }
import ./state/desk
import ./state/screen

type Shortcut = undo | redo

view Page() {
  var listener = shortcuts.Listener()
  live commands = [
    Command { id: Shortcut.undo, label: "Undo", keys: "mod+z" },
    Command { id: Shortcut.redo, label: "Redo", keys: "mod+shift+z" },
  ]

  <div
    class="page"
    on.keydown={if @listener.press(event, @commands) is some(shortcut) { run(shortcut) }}
  >
    <Masthead/>
    <main class.beside-clauses={screen.is_wide}>
      <Totals/>
      <Diagram/>
      if screen.is_wide { <ClauseList/> }
      <Lists/>
    </main>
    <ReadingDialog/>
    <toasts.ToastList/>
    <tooltips.Tooltips/>
  </div>
}

fn run(shortcut: Shortcut) {
  match shortcut {
    :undo => desk.step_back()
    :redo => desk.step_forward()
  }
}
