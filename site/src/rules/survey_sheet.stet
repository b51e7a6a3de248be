// Readings in a spreadsheet, with one on each row.
import csv
import time
import ./entry { Entry, Mistake }
import ./span { Meter }
import ./survey { Measure, Reading }

const headings: List<Text> = ["measure", "from", "to", "reading", "date"]

// A sheet with any mistakes gives no readings, since a survey that's only partly read could make a
// bad stretch look sound.
pub type Outcome = readings(List<Reading>) | mistakes(List<Text>)

pub fn read(text: Str, road_length: Meter, today: time.Date) -> Outcome {
  separator = csv.guess_separator(text)
  read_rows(csv.repair(text, separator), separator, road_length, today) catch broken {
    :mistakes(["Line {broken.line}: {broken.kind.message()}."])
  }
}

fn read_rows(text: Str, separator: csv.Separator, road_length: Meter, today: time.Date) -> Outcome {
  var sheet = csv.named_reader(text, separator)
  sheet.rename_columns(name => name.trim().lower_ascii())
  if not headings.all(heading => sheet.names.has(heading)) {
    return :mistakes(["The first row has to name the columns: {headings.join(", ")}."])
  }

  var readings = List<Reading>(), mistakes = List<Text>()
  while sheet.next() {
    if sheet.row.all(cell => cell.is_blank()) { continue }
    if sheet.row.any(cell => hides_a_row(cell, separator, sheet.names.size)) {
      mistakes.push("Row {sheet.row_number}: Take out the \" mark, which hides the row below.")
      continue
    }

    reading = read_entry(sheet).read(road_length, today) catch mistake {
      mistakes.push("Row {sheet.row_number}: {mistake.text}")
      continue
    }

    readings.push(reading)
  }

  if mistakes.is_empty() { :readings(readings) } else { :mistakes(mistakes) }
}

// Ditto marks on two rows are read as the quotes around one cell, with a whole reading inside it.
fn hides_a_row(cell: Str, separator: csv.Separator, columns: Int) -> Bool {
  parts = cell.lines().flat_map(line => line.split(separator).list())
  cell.has('\n')
    and parts.size >= columns
    and parts.any(part => measure_named(part.trim().lower_ascii()) is not none)
}

fn read_entry(sheet: csv.Reader) -> Entry fails Mistake {
  [name, from, to, amount, date] =
    headings.map(heading => Text(sheet.get(heading) else "")) else panic("there are five headings")
  measure = measure_named(name.trim().lower_ascii())
    else fail Mistake { text: "The measure has to be gravel, ruts or ditches." }

  Entry { measure, from, to, amount, date }
}

table measure_named(name: Str) -> Measure? {
  "gravel" or "gravel depth"               => :gravel
  "ruts" or "rut" or "rut depth"           => :ruts
  "ditches" or "ditch" or "ditch blockage" => :ditches
  else                                     => none
}

// Distances are in plain meters, which a spreadsheet can add up.
pub fn write(readings: [Reading]) -> Text {
  var sheet = csv.Writer.for_people(',')
  sheet.write_row(headings)
  for it in readings {
    sheet.write_row([it.measure.name, "{it.span.from}", "{it.span.to}", "{it.amount}", "{it.date}"])
  }

  sheet.take_text()
}
