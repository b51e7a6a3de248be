// The dialog that opens a saved road, or the example, in place of this one.
import uploads
import widgets/dialog
import ../rules/example { example_project }
import ../rules/project_file
import ../state/calendar
import ../state/desk
import ./dropped_file { only_file }
import ./form_dialog { Alert }

pub view OpenDialog(on.close) {
  var mistake = ""

  action open_file(files: List<File>) {
    restart if running

    opened = {
      file = only_file(files) else return
      text = await Files.read_text(file) else ""
      project_file.read(text, calendar.today())
    } catch found {
      @mistake = found.text
      return
    }

    desk.replace(opened)
    await on.close()
  }

  <dialog.Dialog aria-label="Open a road" class="stack" on.close={on.close()}>
    <h2>"Open a road"</h2>
    <p class="muted">
      "This replaces “{desk.road.name}”, with its readings, its clauses and all that's under Budget. To keep those, save them to a file first."
    </p>
    <uploads.DropZone class="empty" on.files={open_file(value)}>
      <p>"Drop a saved road here."</p>
      <uploads.FileButton accept=".json" multiple={false} on.files={open_file(value)}>
        "Choose a file"
      </uploads.FileButton>
    </uploads.DropZone>
    if not @mistake.is_empty() { <Alert text={@mistake}/> }
    <footer class="row">
      <button
        on.click={
          desk.replace(example_project())
          on.close()
        }
      >
        "Open the example"
      </button>
      <button class="ghost end" on.click={on.close()}>"Cancel"</button>
    </footer>
  </dialog.Dialog>
}
