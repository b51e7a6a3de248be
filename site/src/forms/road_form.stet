// The dialog that describes a road and its gravel, or starts a new road.
import browser
import unicode
import ../panels/lists
import ../rules/gravel_entry { GravelEntry }
import ../rules/project { Project }
import ../rules/road_entry { RoadEntry }
import ../state/desk
import ./form_dialog { FormDialog, submission }

pub view RoadDialog(is_new: Bool, on.close) {
  var typed = if is_new { RoadEntry {} } else { RoadEntry.of(desk.road) }
  var typed_gravel = GravelEntry.of(desk.gravelling)
  live submitted = submission()
  live title = if is_new { "Start a new road" } else { "Road and gravel" }

  fn save() {
    @submitted.attempt(() => {
      kept = if is_new { desk.project.carried_over() } else { desk.project }
      road = @typed.read(kept.readings, kept.key_stretches)
      gravelling = @typed_gravel.read(decimal_mark())
      desk.replace(Project { ..kept, road, gravelling })
      if is_new { lists.select(:readings) }
      on.close()
    })
  }

  <FormDialog title={@title} submitted={@submitted} on.submit={save()} on.close={on.close()}>
    if is_new {
      <p class="muted">
        "This keeps your clauses, folding figure, rates, gravel price and ranking, and replaces “{desk.road.name}” and its readings, budget and key stretches. To keep those too, save them to a file first."
      </p>
    }
    <div class="fields">
      <label>"Name" <input autocomplete="off" value={edit @typed.name}/></label>
      <label>
        "Length"
        <input placeholder="such as 12.5 km" autocomplete="off" value={edit @typed.length}/>
      </label>
    </div>
    <label>
      "Landmarks, one on each line"
      <textarea
        class="landmarks"
        placeholder="5+400 Market"
        value={edit @typed.landmarks}
      ></textarea>
    </label>
    <GravelFields typed={edit @typed_gravel}/>
    view buttons() {
      <button type="button" class="ghost" on.click={on.close()}>"Cancel"</button>
      <button class="primary">
        if is_new { "Start the road" } else { "Save" }
      </button>
    }
  </FormDialog>
}

// This goes by the browser's language, whereas `locale.decimal_mark` goes by the page's.
fn decimal_mark() -> Text {
  // Some browsers give a tag that isn't a language's, such as "en-US@posix".
  style = NumberFormat(navigator.language) catch _ { return "." }
  unicode.trim_where(style.format(1.5), unicode.is_digit)
}

view GravelFields(edit typed: GravelEntry) {
  <div class="fields">
    <label>"Width (m)" <input inputmode="decimal" value={edit @typed.width}/></label>
    <label>
      "Full gravel depth (mm)"
      <input inputmode="numeric" value={edit @typed.full_depth}/>
    </label>
    <label>
      "Thinnest layer (mm)"
      <input inputmode="numeric" value={edit @typed.thinnest_layer}/>
    </label>
    <label>
      "Extra for compaction (%)"
      <input inputmode="numeric" value={edit @typed.allowance}/>
    </label>
    <label>
      "Tipper load (m³)" <input inputmode="numeric" value={edit @typed.tipper}/>
    </label>
  </div>
}
