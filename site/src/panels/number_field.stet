// A number in a clause. The plan follows each key, since one that waited for the focus to leave
// would move the page under the next click.
import widgets/toasts
import ../rules/whole_number
import ../state/desk

// `before` is the number that the clause goes back to while the text isn't a valid one.
data Edit { text: Text, before: Int }

// The up and down arrows change the number by `step`. A refusal calls the field by its label,
// unless it has a `name` that reads better in a sentence.
pub view NumberField(
  label: Str,
  number: Int,
  limit: Int,
  step: Int,
  on.change: Int,
  name: Str? = none,
) {
  var editing: Edit? = none

  task follow_the_plan {
    run while desk.has_typing_ended

    @editing = none
  }

  fn take_text(text: Str) {
    before = @editing?.before else number
    @editing = Edit { text, before }
    desk.while_typing(() => on.change(read(text, limit) else before))
  }

  fn finish() {
    if @editing is some(left) and read(left.text, limit) is none {
      toasts.show(
        "{name else label} has to be a whole number, from 0 to {limit.with_commas()}.",
        kind: :warning,
      )
    }

    @editing = none
    desk.end_typing()
  }

  <input
    class="amount"
    inputmode="numeric"
    autocomplete="off"
    aria-label={label}
    value={@editing?.text else "{number}"}
    on.input={take_text(value)}
    on.keydown.up.prevent={take_text("{min(number + step, limit)}")}
    on.keydown.down.prevent={take_text("{max(number - step, 0)}")}
    on.blur={finish()}
  />
}

fn read(text: Str, limit: Int) -> Int? {
  number = text.trim().to_int() else return whole_number.read(text, limit)
  if 0 <= number <= limit { number } else { none }
}
