// The dialog that adds a whole survey from a spreadsheet.
import uploads
import widgets/toasts
import ../rules/survey { Reading }
import ../rules/survey_sheet
import ../state/calendar
import ../state/desk
import ./dropped_file { only_file }
import ./form_dialog { FormDialog, submission }

const sample =
  "measure,from,to,reading,date\ngravel,0+000,0+450,120,2026-10-12\nruts,0+300,0+520,30,2026-10-14"

const most_mistakes_shown = 5

pub view ImportDialog(on.close) {
  var text = ""
  live submitted = submission()

  action open_file(files: List<File>) {
    restart if running

    dropped = only_file(files) catch found { return @submitted.show([found.text]) }
    file = dropped else return
    @submitted.show([])
    bytes =
      await Files.read_bytes(file) else return @submitted.show(["That file couldn't be opened."])

    // Only a remark could be in another encoding, and remarks aren't kept.
    @text = bytes.utf8_lossy()
  }

  fn save() {
    @submitted.attempt(() => match survey_sheet.read(@text, desk.road.length, calendar.today()) {
      :mistakes(found) => @submitted.show(found)
      :readings([]) => @submitted.show(["There are no readings under the headings."])
      :readings(readings) => {
        add_all(readings)
        on.close()
      }
    })
  }

  <FormDialog
    title="Import readings"
    submitted={@submitted}
    on.submit={save()}
    on.close={on.close()}
  >
    <uploads.DropZone on.files={open_file(value)}>
      <label>
        "Paste cells from a spreadsheet, or drop a CSV file here"
        <textarea
          class="pasted"
          spellcheck="false"
          placeholder={sample}
          value={edit @text}
        ></textarea>
        <small>
          "The columns are measure, from, to, reading and date. The measure is gravel (mm), ruts (mm) or ditches (% blocked). A date is 2026-10-14 or, day first, 14/10/2026."
        </small>
      </label>
    </uploads.DropZone>
    view alert(mistakes) { <Mistakes mistakes={mistakes}/> }
    view buttons() {
      <uploads.FileButton accept=".csv,.tsv,.txt" multiple={false} on.files={open_file(value)}>
        "Choose a file"
      </uploads.FileButton>
      <button type="button" class="ghost" on.click={on.close()}>"Cancel"</button>
      <button class="primary" disabled={@text.is_blank()}>"Add the readings"</button>
    }
  </FormDialog>
}

view Mistakes(mistakes: List<Text>) {
  shown = min(mistakes.size, most_mistakes_shown)

  <div class="alert danger" role="alert">
    <div>
      <b>"Nothing was added."</b>
      <ul>
        for mistake in mistakes[..shown] { <li>{mistake}</li> }
        if mistakes.size > shown { <li>"And {mistakes.size - shown} more."</li> }
      </ul>
    </div>
  </div>
}

fn add_all(readings: List<Reading>) {
  before = desk.readings.size
  desk.change(it => for reading in readings { it.add_reading(reading) })
  added = desk.readings.size - before
  repeats = if added < readings.size {
    ", and skipped {readings.size - added} already here"
  } else {
    ""
  }

  toasts.show("Added {added.with_noun("reading", "readings")}{repeats}.", kind: :success)
}
