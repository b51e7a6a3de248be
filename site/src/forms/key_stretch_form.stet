// The dialog that adds a key stretch or corrects one.
import widgets/dialog
import ../rules/chainage
import ../rules/entry { read_span }
import ../rules/span { Span }
import ../state/desk

pub view KeyStretchDialog(replaces: Span?, on.close) {
  var from = replaces.map(it => chainage.write(it.from)) else ""
  var to = replaces.map(it => chainage.write(it.to)) else ""
  var mistake = ""
  var changes_seen = desk.outside_changes
  live title = if replaces is none { "Add a key stretch" } else { "Correct a key stretch" }

  fn save() {
    stretch = {
      desk.warn_if_stale(edit @changes_seen)
      read_span(@from, @to, desk.road.length)
    } catch found {
      @mistake = found.text
      return
    }

    put(stretch, replaces)
    on.close()
  }

  <dialog.AlertDialog aria-label={@title} on.close={on.close()}>
    <form on.submit={save()}>
      <h2>{@title}</h2>
      <div class="fields">
        <label>
          "From" <input placeholder="such as 0+250" autocomplete="off" value={edit @from}/>
        </label>
        <label>
          "To"
          <input
            placeholder="up to {chainage.write(desk.road.length)}"
            autocomplete="off"
            value={edit @to}
          />
        </label>
      </div>
      if not @mistake.is_empty() { <p class="alert danger" role="alert">{@mistake}</p> }
      <footer>
        <button type="button" class="ghost" on.click={on.close()}>"Cancel"</button>
        <button class="primary">"Save"</button>
      </footer>
    </form>
  </dialog.AlertDialog>
}

fn put(stretch: Span, replaces: Span?) {
  desk.change(it => {
    if replaces is some(former) { it.remove_key_stretch(former) }
    it.add_key_stretch(stretch)
  })
}
