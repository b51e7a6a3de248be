// The stretches that a survey team still has to walk.
import fields
import extra/data_table { actions_column, column }
import ../forms/reading_form
import ../rules/chainage
import ../rules/span { Span }
import ../rules/strip { Strip }
import ../rules/survey { Condition, Measure }
import ../state/results

data Gap { measure: Measure, span: Span, length: Int }
pub Gap is fields.Fields

fn gaps(pieces: Strip<Condition>) -> List<Gap> {
  Measure.all.flat_map(measure => {
    stretches = pieces.spans_where(condition => condition.amount(measure) is none)
    stretches.map(stretch => Gap { measure, span: stretch, length: stretch.length() })
  })
}

pub view GapTable() {
  live rows = gaps(results.plan.pieces)
  live columns = [
    column("measure", "Missing", cell_class: "card-top"),
    column("span.from", "From"),
    column("span.to", "To"),
    column("length", "Length"),
    actions_column("Fill in", width: 160),
  ]
  live table = data_table.table(
    @rows,
    gap => "{gap.measure.name} {gap.span.from}",
    @columns,
    default_sort: "span.from",
    is_paged: false,
  )

  <div class="toolbar">
    <p class="muted">
      "These stretches may need work that isn't in the list. None of them is taken to be sound."
    </p>
  </div>
  <data_table.Table
    table={@table}
    label="Still to survey"
    class="gaps"
    empty="Every meter has all three readings."
  >
    view cell(gap, field) { <GapCell gap={gap} field={field}/> }
  </data_table.Table>
}

view GapCell(gap: Gap, field: Str) {
  match field {
    "measure" => "{gap.measure.label}"
    "span.from" => "{chainage.write(gap.span.from)}"
    "span.to" => "{chainage.write(gap.span.to)}"
    "length" => "{chainage.write_length(gap.length)}"
    else => <button
      class="small"
      aria-label="Add a reading of {gap.measure.label.lower_ascii()} from {chainage.write_span(gap.span)}"
      on.click={reading_form.add_over(gap.measure, gap.span)}
    >
      "Add a reading"
    </button>
  }
}
