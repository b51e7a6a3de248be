// The dialog that adds a reading or corrects one.
import widgets/dialog
import ../rules/chainage
import ../rules/entry { Entry }
import ../rules/span { Span }
import ../rules/survey { Measure, Reading }
import ../state/desk

// `replaces` is the reading that's being corrected.
data Draft { entry: Entry, replaces: Reading? = none }

var draft: Draft? = none

pub fn add() {
  @draft = Draft { entry: Entry { measure: :gravel, date: "{desk.today()}" } }
}

pub fn add_over(measure: Measure, stretch: Span) {
  (from, to) = (chainage.write(stretch.from), chainage.write(stretch.to))
  @draft = Draft { entry: Entry { measure, from, to, date: "{desk.today()}" } }
}

pub fn correct(reading: Reading) {
  @draft = Draft { entry: Entry.of(reading), replaces: reading }
}

pub view ReadingDialog() {
  if @draft is some(opened) {
    <ReadingForm first={opened.entry} replaces={opened.replaces} on.close={@draft = none}/>
  }
}

view ReadingForm(first: Entry, replaces: Reading?, on.close) {
  var typed = first
  var mistake = ""
  var news = ""
  var changes_seen = desk.outside_changes
  live title = if replaces is none { "Add a reading" } else { "Correct a reading" }

  fn save() -> Bool {
    (@mistake, @news) = ("", "")
    reading = {
      desk.warn_if_stale(edit @changes_seen)
      @typed.read(desk.road.length, desk.today())
    } catch found {
      @mistake = found.text
      return false
    }

    put(reading, replaces)
    true
  }

  // A survey is entered stretch by stretch, each starting where the last one ended.
  fn save_and_go_on() {
    if not save() { return }
    @news = "Added {@typed.from} to {@typed.to}."
    @typed = Entry { ..@typed, from: @typed.to, to: "", amount: "" }
    Window.focus("reading-to")
  }

  <dialog.AlertDialog aria-label={@title} on.close={on.close()}>
    <form on.submit={if save() { on.close() }}>
      <h2>{@title}</h2>
      <div class="fields">
        <label>
          "Measure"
          <select value={edit @typed.measure}>
            for measure in Measure.all { <option value={measure.name}>{measure.label}</option> }
          </select>
        </label>
        <label>"Surveyed on" <input type="date" value={edit @typed.date}/></label>
        <label>
          "From" <input placeholder="such as 0+250" autocomplete="off" value={edit @typed.from}/>
        </label>
        <label>
          "To"
          <input
            id="reading-to"
            placeholder="up to {chainage.write(desk.road.length)}"
            autocomplete="off"
            value={edit @typed.to}
          />
        </label>
        <label>
          "Reading ({@typed.measure.unit})"
          <input
            inputmode="numeric"
            autocomplete="off"
            autofocus={not first.to.is_empty()}
            value={edit @typed.amount}
          />
        </label>
      </div>
      if not @mistake.is_empty() { <p class="alert danger" role="alert">{@mistake}</p> }
      if not @news.is_empty() { <p class="alert success" role="status">{@news}</p> }
      <footer>
        <button type="button" class="ghost" on.click={on.close()}>"Close"</button>
        if replaces is none {
          <button type="button" on.click={save_and_go_on()}>"Save and add the next"</button>
        }
        <button class="primary">"Save"</button>
      </footer>
    </form>
  </dialog.AlertDialog>
}

fn put(reading: Reading, replaces: Reading?) {
  if replaces == reading { return }
  desk.change(it => {
    if replaces is some(former) { it.remove_reading(former) }
    it.add_reading(reading)
  })
}
