// The work list.
import browser
import icons { Icon }
import extra/data_table { column }
import ../diagram/zoom
import ../rules/chainage
import ../rules/span { Span }
import ../rules/treatment { Layer }
import ../state/desk
import ../state/results
import ./job_rows { JobRow }

pub view JobTable() {
  live rows = job_rows.along_the_road(results.funding)
  live columns = [
    column("name", "Job", sortable: false, cell_class: "card-top"),
    column("treatment", "Treatment", cell_class: "card-top"),
    column("from", "From"),
    column("to", "To", sortable: false),
    column("length", "Length"),
    column("gravel", "Gravel", numeric: true),
    column("loads", "Loads", sortable: false, numeric: true),
    column("notes", "Notes", sortable: false, cell_class: "wrap", has_data: false),
    column("priority", "Priority"),
    column("cost", "Cost (KSh)", sortable: false, numeric: true),
    column("status", "Status", sortable: false, cell_class: "wrap"),
  ]
  live table =
    data_table.table(@rows, job => job.name, @columns, default_sort: "from", is_paged: false)

  <div class="toolbar">
    <p class="muted">{basis()}</p>
    <button class="small" on.click={download(@rows)}>
      <Icon name={icons.download}/>"Download the work list"
    </button>
  </div>
  <data_table.Table table={@table} label="Work list" class="work-list in-pane" empty={why_empty()}>
    view cell(job, field) { <JobCell job={job} field={field}/> }
  </data_table.Table>
  for layer in Layer.all { <UnknownNote layer={layer}/> }
}

// A reader would take whatever the list leaves out to be sound.
view UnknownNote(layer: Layer) {
  live gaps = results.plan.unknown(layer)

  if not @gaps.is_empty() {
    <p class="unknown-note">
      <i class="swatch" data-tone="unknown"></i>
      <span><b>"{layer.label} unknown: "</b>{@gaps.map(chainage.write_span).join(", ")}</span>
    </p>
  }
}

view JobCell(job: JobRow, field: Str) {
  match field {
    "name" => <button
      class="link"
      aria-label="Show {job.name} in the diagram"
      on.click={zoom.show(Span { from: job.from, to: job.to })}
    >
      <b>{job.name}</b>
    </button>
    "treatment" => <span class="named-tone">
      <i class="swatch" data-tone={job.treatment}></i>{job.treatment.label}
    </span>
    "from" => "{chainage.write(job.from)}"
    "to" => "{chainage.write(job.to)}"
    "length" => "{chainage.write_length(job.length)}"
    "gravel" => if job.gravel is some(gravel) { "{gravel.with_commas()} m³" }
    "loads" => if job.loads is some(loads) { {loads.with_commas()} }
    "notes" => <Notes job={job}/>
    "priority" => "{job.priority}"
    "cost" => if job.cost is some(cost) { {cost.with_commas()} }
    "status" => if job.status is some(status) {
      if status == :funded { {status.label} } else { <strong>{status.label}</strong> }
    }
    else => {}
  }
}

// What joining and folding added to the job, and then what to watch out for.
view Notes(job: JobRow) {
  if not job.additions.is_empty() { <span class="muted">"{job.additions} "</span> }
  if not job.warnings.is_empty() { <span class="warning">{job.warnings}</span> }
}

// Says what the quantities assume, since a printed list has to stand by itself.
fn basis() -> Text {
  it = desk.gravelling
  "Gravel tops the road up to {it.full_depth} mm, {it.width} m wide, in a layer of at least {it.thinnest_layer} mm. "
    + "Quantities are loose, with {it.allowance}% for compaction, in loads of {it.tipper} m³."
}

fn why_empty() -> Text {
  if desk.readings.is_empty() {
    "There's nothing to plan until the road has survey readings."
  } else {
    "No clause asks for work on the road that has been surveyed."
  }
}

fn download(rows: List<JobRow>) {
  Files.download(File([job_rows.to_csv(rows, results.plan)], "{desk.road.name} work list.csv"))
}
