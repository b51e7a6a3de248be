// Turns road survey readings into stretches of grading, new gravel and drainage work.
import widgets/toasts
import widgets/tooltips
import ./diagram/diagram { Diagram }
import ./panels/clause_list { ClauseList }
import ./forms/reading_form { ReadingDialog }
import ./panels/lists { Lists }
import ./panels/masthead { Masthead }
import ./panels/totals { Totals }
import ./state/screen
import ./state/undo_keys

view Page() {
  <div class="page" on.keydown={undo_keys.press(event)}>
    <Masthead/>
    <main class.beside-clauses={screen.is_wide}>
      <Totals/>
      <Diagram/>
      if screen.is_wide { <ClauseList/> }
      <Lists/>
    </main>
    <ReadingDialog/>
    <toasts.ToastList/>
    <tooltips.Tooltips/>
  </div>
}
