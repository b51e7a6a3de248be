// The work list as rows of a table, which are the same on the page and in a spreadsheet.
import csv
import fields
import ../rules/chainage
import ../rules/span { Meter }
import ../rules/treatment { Layer, Treatment }
import ../rules/plan { Plan }
import ../rules/work_list { Item }

pub data JobRow {
  name: Text,
  treatment: Treatment,
  from: Meter,
  to: Meter,
  length: Int,
  gravel: Int?,
  loads: Int?,
  additions: Text,
  warnings: Text,
}

pub JobRow is fields.Fields

pub fn row(job: Item) -> JobRow {
  JobRow {
    name: job.name,
    treatment: job.treatment,
    from: job.span.from,
    to: job.span.to,
    length: job.span.length(),
    gravel: job.gravel?.cubic_meters,
    loads: job.gravel?.loads,
    additions: additions(job),
    warnings: warnings(job),
  }
}

fn additions(job: Item) -> Text {
  var notes = List<Text>()
  if job.bridged > 0 {
    notes.push("Bridges {chainage.write_unbroken(job.bridged)}.")
  }

  if job.lengthened > 0 {
    notes.push("Lengthened by {chainage.write_unbroken(job.lengthened)}.")
  }

  notes.join(" ")
}

fn warnings(job: Item) -> Text {
  var notes = List<Text>()
  if job.is_short { notes.push("No room to reach its minimum.") }
  if job.partly_surveyed > 0 {
    notes.push("{chainage.write_unbroken(job.partly_surveyed)} is only partly surveyed.")
  }

  notes.join(" ")
}

// Unknown stretches have rows too, since a reader would take whatever is left out to be sound.
pub fn to_csv(rows: [JobRow], plan: Plan) -> Text {
  var sheet = csv.Writer.for_people(',')
  sheet.write_row([
    "Job", "Treatment", "From (m)", "To (m)", "Length (m)", "Loose gravel (m³)", "Loads", "Notes",
  ])
  for job in rows {
    (gravel, loads) = (job.gravel.map(it => "{it}") else "", job.loads.map(it => "{it}") else "")
    notes = "{job.additions} {job.warnings}".replace(chainage.no_break_space, " ")
    sheet.write_row([
      job.name,
      job.treatment.label,
      "{job.from}",
      "{job.to}",
      "{job.length}",
      gravel,
      loads,
      notes.trim(),
    ])
  }

  for layer in Layer.all {
    for gap in plan.unknown(layer) {
      sheet.write_row([
        "",
        "{layer.label} unknown",
        "{gap.from}",
        "{gap.to}",
        "{gap.length()}",
        "",
        "",
        "Survey this.",
      ])
    }
  }

  // Without this mark, Excel misreads the "³".
  "\u{feff}{sheet.take_text()}"
}
