// A sum of money. Unlike a clause's number, it may be blank, is shown with commas, and is finished
// by Enter.
import ../rules/whole_number
import ./typing { typing }

pub view MoneyField(label: Str, sum: Int?, limit: Int, on.change: Int?) {
  live field = typing(
    sum,
    text => read(text, limit),
    "{label} has to be blank, or whole shillings from 0 to {limit.with_commas()}.",
    on.change: on.change(value),
  )

  <label class="money-field">
    {label}
    <input
      inputmode="numeric"
      autocomplete="off"
      value={@field.text else sum?.with_commas() else ""}
      on.input={@field.take_text(value)}
      on.keydown.enter={@field.finish()}
      on.blur={@field.finish()}
    />
  </label>
}

// Blank text is read as no sum, which isn't the same as being refused.
fn read(text: Str, limit: Int) -> Int?? {
  if text.is_blank() { some(none) } else { some(try whole_number.read(text, limit)) }
}
