// Some words that end in a length to type, as in "across gaps of up to 100 m".
import ../rules/span { Meter, longest_road }
import ./number_field { NumberField }

// `label` and `name` are the field's, as in NumberField.
pub view LengthLine(
  words: Str,
  label: Str,
  length: Meter,
  on.change: Meter,
  limit: Meter = longest_road,
  name: Str? = none,
) {
  <div class="line length">
    {words}
    <NumberField
      label={label}
      name={name}
      number={length}
      limit={limit}
      step={10}
      on.change={on.change(value)}
    />
    "m"
  </div>
}
