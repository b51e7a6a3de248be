// The dialog that adds a key stretch or corrects one.
import ../rules/chainage
import ../rules/span { Span }
import ../rules/span_entry { read_span }
import ../state/desk
import ./form_dialog { FormDialog, submission }
import ./stretch_fields { StretchFields }

pub view KeyStretchDialog(replaces: Span?, on.close) {
  var from = replaces.map(it => chainage.write(it.from)) else ""
  var to = replaces.map(it => chainage.write(it.to)) else ""
  live submitted = submission()
  live title = if replaces is none { "Add a key stretch" } else { "Correct a key stretch" }

  fn save() {
    @submitted.attempt(() => {
      put(read_span(@from, @to, desk.road.length), replaces)
      on.close()
    })
  }

  <FormDialog title={@title} submitted={@submitted} on.submit={save()} on.close={on.close()}>
    <div class="fields"><StretchFields from={edit @from} to={edit @to}/></div>
    view buttons() {
      <button type="button" class="ghost" on.click={on.close()}>"Cancel"</button>
      <button class="primary">"Save"</button>
    }
  </FormDialog>
}

fn put(stretch: Span, replaces: Span?) {
  desk.change(it => {
    if replaces is some(former) { it.remove_key_stretch(former) }
    it.add_key_stretch(stretch)
  })
}
