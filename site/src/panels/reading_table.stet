// The survey's readings, as they were entered.
import browser
import fields
import icons { Icon }
import locale
import extra/data_table { FilterOption, actions_column, column }
import ../forms/import_form { ImportDialog }
import ../rules/survey_sheet
import ../forms/reading_form
import ../rules/chainage
import ../rules/survey { Measure, Reading }
import ../state/desk
import ../state/results

data ReadingRow { index: Int, reading: Reading }
pub ReadingRow is fields.Fields

pub view ReadingTable() {
  var is_importing = false
  live rows =
    List.filled_by(desk.readings.size, index => ReadingRow { index, reading: desk.readings[index] })
  live columns = [
    column(
      "reading.measure",
      "Measure",
      options: Measure.all.map(it => FilterOption { value: it.name, label: it.label }),
      cell_class: "card-top",
    ),
    column("reading.span.from", "From"),
    column("reading.span.to", "To"),
    column("reading.amount", "Reading"),
    column("reading.date", "Surveyed"),
    column("overruled", "Notes", cell_class: "wrap", has_data: false),
    actions_column("Change", width: 88),
  ]
  live table =
    data_table.table(@rows, row => "{row.index}", @columns, default_sort: "reading.span.from")

  <div class="toolbar">
    <p class="muted">
      "Where readings overlap, the latest counts. On the same day, the worst does."
    </p>
    <data_table.Filter table={@table} field="reading.measure"/>
    <button class="small" disabled={@rows.is_empty()} on.click={download()}>
      <Icon name={icons.download}/>"Download"
    </button>
    <button class="small" on.click={@is_importing = true}>
      <Icon name={icons.upload}/>"Import"
    </button>
    <button class="small primary" on.click={reading_form.add()}>
      <Icon name={icons.plus}/>"Add a reading"
    </button>
  </div>
  <data_table.Table
    table={@table}
    label="Readings"
    class="readings"
    empty="There are no readings yet, so the whole road is unknown."
  >
    view cell(row, field) { <ReadingCell reading={row.reading} field={field}/> }
  </data_table.Table>
  <data_table.Footer table={@table}/>
  if @is_importing { <ImportDialog on.close={@is_importing = false}/> }
}

view ReadingCell(reading: Reading, field: Str) {
  match field {
    "reading.measure" => "{reading.measure.label}"
    "reading.span.from" => "{chainage.write(reading.span.from)}"
    "reading.span.to" => "{chainage.write(reading.span.to)}"
    "reading.amount" => "{reading.measure.write(reading.amount)}"
    "reading.date" => "{locale.date(reading.date)}"
    "overruled" => if overruled(reading) is some(note) { <span class="muted">{note}</span> }
    else => {
      name = "{reading.measure.label.lower_ascii()} from {chainage.write_span(reading.span)}"
      <button
        class="ghost icon small"
        aria-label="Correct {name}"
        on.click={reading_form.correct(reading)}
      >
        <Icon name={icons.pencil}/>
      </button>
      <button class="ghost icon small" aria-label="Delete {name}" on.click={remove(reading)}>
        <Icon name={icons.trash_2}/>
      </button>
    }
  }
}

fn overruled(reading: Reading) -> Text? {
  meters = results.plan.pieces.meters_where(
    it => it.amount(reading.measure) != reading.amount,
    within: reading.span,
  )
  if meters == 0 { none } else { "Overruled on {chainage.write_length(meters)}." }
}

fn remove(reading: Reading) { desk.change(it => it.remove_reading(reading)) }

fn download() {
  Files.download(File([survey_sheet.write(desk.readings)], "{desk.road.name} readings.csv"))
}
