// The dialog that describes a road and its gravel, or starts a new road.
import widgets/dialog
import ../panels/lists
import ../rules/gravel { Gravelling }
import ../rules/project { Project }
import ../rules/road_entry { RoadEntry }
import ../state/desk

pub view RoadDialog(is_new: Bool, on.close) {
  var typed = if is_new { RoadEntry {} } else { RoadEntry.of(desk.road) }
  var gravelling = desk.gravelling
  var mistake = ""
  var changes_seen = desk.outside_changes
  live title = if is_new { "Start a new road" } else { "Road and gravel" }

  fn save() {
    kept = if is_new { desk.project.carried_over() } else { desk.project }
    road = {
      desk.warn_if_stale(edit @changes_seen)
      @typed.read(kept.readings, kept.key_stretches)
    } catch found {
      @mistake = found.text
      return
    }

    desk.replace(Project { ..kept, road, gravelling: @gravelling })
    if is_new { lists.select(:readings) }
    on.close()
  }

  <dialog.AlertDialog aria-label={@title} on.close={on.close()}>
    <form on.submit={save()}>
      <h2>{@title}</h2>
      if is_new {
        <p class="muted">
          "This keeps your clauses, folding figure, rates, gravel price and ranking, and replaces “{desk.road.name}” and its readings, budget and key stretches. To keep those too, save them to a file first."
        </p>
      }
      <div class="fields">
        <label>"Name" <input autocomplete="off" value={edit @typed.name}/></label>
        <label>
          "Length"
          <input placeholder="such as 12.5 km" autocomplete="off" value={edit @typed.length}/>
        </label>
      </div>
      <label>
        "Landmarks, one on each line"
        <textarea
          class="landmarks"
          placeholder="5+400 Market"
          value={edit @typed.landmarks}
        ></textarea>
      </label>
      <GravelFields gravelling={edit @gravelling}/>
      if not @mistake.is_empty() { <p class="alert danger" role="alert">{@mistake}</p> }
      <footer>
        <button type="button" class="ghost" on.click={on.close()}>"Cancel"</button>
        <button class="primary">
          if is_new { "Start the road" } else { "Save" }
        </button>
      </footer>
    </form>
  </dialog.AlertDialog>
}

view GravelFields(edit gravelling: Gravelling) {
  <div class="fields">
    <label>"Width (m)" <input inputmode="decimal" required value={edit @gravelling.width}/></label>
    <label>
      "Full gravel depth (mm)"
      <input inputmode="numeric" required value={edit @gravelling.full_depth}/>
    </label>
    <label>
      "Thinnest layer (mm)"
      <input inputmode="numeric" required value={edit @gravelling.thinnest_layer}/>
    </label>
    <label>
      "Extra for compaction (%)"
      <input inputmode="numeric" required value={edit @gravelling.allowance}/>
    </label>
    <label>
      "Tipper load (m³)" <input inputmode="numeric" required value={edit @gravelling.tipper}/>
    </label>
  </div>
}
