// The work list as rows of a table, which are the same on the page and in a spreadsheet.
import csv
import fields
import ../rules/chainage
import ../rules/funding { Funding, Line, Status }
import ../rules/span { Meter }
import ../rules/treatment { Layer, Treatment }
import ../rules/plan { Plan }
import ../rules/work_list { Item }

pub data JobRow {
  name: Text,
  treatment: Treatment,
  from: Meter,
  to: Meter,
  length: Int,
  gravel: Int?,
  loads: Int?,
  additions: Text,
  warnings: Text,
  priority: Int,
  cost: Int?,
  status: Status?,
}

pub JobRow is fields.Fields

pub fn along_the_road(funding: Funding) -> List<JobRow> {
  funding.lines.map(row).sorted_by(job => (job.from, Int(job.treatment.layer)))
}

fn row(line: Line) -> JobRow {
  job = line.job
  JobRow {
    name: job.name,
    treatment: job.treatment,
    from: job.span.from,
    to: job.span.to,
    length: job.span.length(),
    gravel: job.gravel?.cubic_meters,
    loads: job.gravel?.loads,
    additions: additions(job),
    warnings: warnings(job),
    priority: line.priority,
    cost: line.cost,
    status: line.status,
  }
}

fn additions(job: Item) -> Text {
  var notes = List<Text>()
  if job.bridged > 0 {
    notes.push("Bridges {chainage.write_unbroken(job.bridged)}.")
  }

  if job.lengthened > 0 {
    notes.push("Lengthened by {chainage.write_unbroken(job.lengthened)}.")
  }

  if job.folded > 0 {
    notes.push("Folds in {chainage.write_unbroken(job.folded)}.")
  }

  notes.join(" ")
}

fn warnings(job: Item) -> Text {
  var notes = List<Text>()
  if job.is_short { notes.push("No room to reach its minimum.") }
  if job.partly_surveyed > 0 {
    notes.push("{chainage.write_unbroken(job.partly_surveyed)} is only partly surveyed.")
  }

  notes.join(" ")
}

// Unknown stretches have rows too, since a reader would take whatever is left out to be sound.
pub fn to_csv(rows: [JobRow], plan: Plan) -> Text {
  var sheet = csv.Writer.for_people(',')
  sheet.write_row([
    "Job", "Treatment", "From (m)", "To (m)", "Length (m)", "Loose gravel (m³)", "Loads", "Notes",
    "Priority", "Cost (KSh)", "Status",
  ])
  for job in rows {
    notes = "{job.additions} {job.warnings}".replace(chainage.no_break_space, " ")
    sheet.write_row([
      job.name,
      job.treatment.label,
      "{job.from}",
      "{job.to}",
      "{job.length}",
      digits(job.gravel),
      digits(job.loads),
      notes.trim(),
      "{job.priority}",
      digits(job.cost),
      job.status?.label else "",
    ])
  }

  for layer in Layer.all {
    for gap in plan.unknown(layer) {
      sheet.write_row([
        "",
        "{layer.label} unknown",
        "{gap.from}",
        "{gap.to}",
        "{gap.length()}",
        "",
        "",
        "Survey this.",
        "",
        "",
        "",
      ])
    }
  }

  // Without this mark, Excel misreads the "³".
  "\u{feff}{sheet.take_text()}"
}

fn digits(number: Int?) -> Text { number.map(it => "{it}") else "" }
