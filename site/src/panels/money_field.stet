// A sum of money that may be left blank. As with a clause's number, the plan follows each key.
import widgets/toasts
import ../rules/whole_number
import ../state/desk

// `before` is the sum that the plan goes back to while the text isn't a valid one.
data Edit { text: Text, before: Int? }

pub view MoneyField(label: Str, sum: Int?, limit: Int, on.change: Int?) {
  var editing: Edit? = none

  task follow_the_plan {
    run while desk.has_typing_ended

    @editing = none
  }

  fn take_text(text: Str) {
    before = if @editing is some(begun) { begun.before } else { sum }
    @editing = Edit { text, before }
    typed = if is_refused(text, limit) { before } else { whole_number.read(text, limit) }
    desk.while_typing(() => on.change(typed))
  }

  fn finish() {
    if @editing is some(left) and is_refused(left.text, limit) {
      toasts.show(
        "{label} has to be blank, or whole shillings from 0 to {limit.with_commas()}.",
        kind: :warning,
      )
    }

    @editing = none
    desk.end_typing()
  }

  <label class="money-field">
    {label}
    <input
      inputmode="numeric"
      autocomplete="off"
      value={@editing?.text else sum?.with_commas() else ""}
      on.input={take_text(value)}
      on.keydown.enter={finish()}
      on.blur={finish()}
    />
  </label>
}

fn is_refused(text: Str, limit: Int) -> Bool {
  not text.is_blank() and whole_number.read(text, limit) is none
}
