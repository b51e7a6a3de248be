// The dialog that adds a reading or corrects one.
import ../rules/chainage
import ../rules/entry { Entry }
import ../rules/span { Span }
import ../rules/survey { Measure, Reading }
import ../state/calendar
import ../state/desk
import ./form_dialog { FormDialog, submission }
import ./stretch_fields { StretchFields }

// `replaces` is the reading that's being corrected.
data Draft { entry: Entry, replaces: Reading? = none }

var draft: Draft? = none

pub fn add() {
  @draft = Draft { entry: Entry { measure: :gravel, date: "{calendar.today()}" } }
}

pub fn add_over(measure: Measure, stretch: Span) {
  (from, to) = (chainage.write(stretch.from), chainage.write(stretch.to))
  @draft = Draft { entry: Entry { measure, from, to, date: "{calendar.today()}" } }
}

pub fn correct(reading: Reading) {
  @draft = Draft { entry: Entry.of(reading), replaces: reading }
}

pub view ReadingDialog() {
  if @draft is some(opened) {
    <ReadingForm first={opened.entry} replaces={opened.replaces} on.close={@draft = none}/>
  }
}

view ReadingForm(first: Entry, replaces: Reading?, on.close) {
  var typed = first
  var news = ""
  live submitted = submission()
  live title = if replaces is none { "Add a reading" } else { "Correct a reading" }

  fn save(then: fn()) {
    @news = ""
    @submitted.attempt(() => {
      put(@typed.read(desk.road.length, calendar.today()), replaces)
      then()
    })
  }

  // A survey is entered stretch by stretch, each starting where the last one ended.
  fn go_on() {
    @news = "Added {@typed.from} to {@typed.to}."
    @typed = Entry { ..@typed, from: @typed.to, to: "", amount: "" }
    stretch_fields.focus_on_end()
  }

  <FormDialog
    title={@title}
    submitted={@submitted}
    on.submit={save(() => on.close())}
    on.close={on.close()}
  >
    <div class="fields">
      <label>
        "Measure"
        <select value={edit @typed.measure}>
          for measure in Measure.all { <option value={measure.name}>{measure.label}</option> }
        </select>
      </label>
      <label>"Surveyed on" <input type="date" value={edit @typed.date}/></label>
      <StretchFields from={edit @typed.from} to={edit @typed.to}/>
      <label>
        "Reading ({@typed.measure.unit})"
        <input
          inputmode="numeric"
          autocomplete="off"
          autofocus={not first.to.is_empty()}
          value={edit @typed.amount}
        />
      </label>
    </div>
    if not @news.is_empty() { <p class="alert success" role="status">{@news}</p> }
    view buttons() {
      <button type="button" class="ghost" on.click={on.close()}>"Close"</button>
      if replaces is none {
        <button type="button" on.click={save(() => go_on())}>"Save and add the next"</button>
      }
      <button class="primary">"Save"</button>
    }
  </FormDialog>
}

fn put(reading: Reading, replaces: Reading?) {
  if replaces == reading { return }
  desk.change(it => {
    if replaces is some(former) { it.remove_reading(former) }
    it.add_reading(reading)
  })
}
