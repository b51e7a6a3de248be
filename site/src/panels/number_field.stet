// A number in a clause. Unlike a sum of money, it may have a sign, and the arrow keys change it.
import ../rules/whole_number
import ./typing { typing }

// The up and down arrows change the number by `step`. A refusal calls the field by its label,
// unless it has a `name` that reads better in a sentence.
pub view NumberField(
  label: Str,
  number: Int,
  limit: Int,
  step: Int,
  on.change: Int,
  name: Str? = none,
) {
  live field = typing(
    number,
    text => read(text, limit),
    "{name else label} has to be a whole number, from 0 to {limit.with_commas()}.",
    on.change: on.change(value),
  )

  <input
    class="amount"
    inputmode="numeric"
    autocomplete="off"
    aria-label={label}
    value={@field.text else "{number}"}
    on.input={@field.take_text(value)}
    on.keydown.up.prevent={@field.take_text("{min(number + step, limit)}")}
    on.keydown.down.prevent={@field.take_text("{max(number - step, 0)}")}
    on.blur={@field.finish()}
  />
}

// Only `to_int` takes a sign, as in "+70", and only `whole_number.read` takes commas. So a number
// with both is refused.
fn read(text: Str, limit: Int) -> Int? {
  number = text.trim().to_int() else return whole_number.read(text, limit)
  if 0 <= number <= limit { number } else { none }
}
