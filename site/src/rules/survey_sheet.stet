// Readings in a spreadsheet, with one on each row.
import csv
import time
import ./chainage
import ./entry { Entry }
import ./mistake { Mistake }
import ./span { Meter }
import ./survey { Measure, Reading }

const headings: List<Text> = ["measure", "from", "to", "reading", "date"]

// A sheet with any mistakes gives no readings, since a survey that's only partly read could make a
// bad stretch look sound.
pub type Outcome = readings(List<Reading>) | mistakes(List<Text>)

pub fn read(text: Str, road_length: Meter, today: time.Date) -> Outcome {
  separator = csv.guess_separator(text)
  read_rows(csv.repair(text, separator), separator, road_length, today) catch broken {
    :mistakes(["Line {broken.line}: {broken.kind.message()}."])
  }
}

fn read_rows(text: Str, separator: csv.Separator, road_length: Meter, today: time.Date) -> Outcome {
  var sheet = csv.named_reader(text, separator)
  if hides_a_row(sheet.names, separator) { return :mistakes([hidden_row_mistake(sheet)]) }
  sheet.rename_columns(name => name.trim().lower_ascii())
  if not headings.all(heading => sheet.names.has(heading)) {
    return :mistakes(["The first row has to name the columns: {headings.join(", ")}."])
  }

  var readings = List<Reading>(), mistakes = List<Text>()
  while sheet.next() {
    if sheet.row.all(cell => cell.is_blank()) { continue }
    if hides_a_row(sheet.row, separator) {
      mistakes.push(hidden_row_mistake(sheet))
      continue
    }

    reading = read_entry(sheet).read(road_length, today) catch mistake {
      mistakes.push("Row {sheet.row_number}: {mistake.text}")
      continue
    }

    readings.push(reading)
  }

  if mistakes.is_empty() { :readings(readings) } else { :mistakes(mistakes) }
}

// Ditto marks on two rows are read as the quotes around one cell, with a whole row inside it. A
// remark may run over several lines too, but has no measure or distance between its separators.
fn hides_a_row(row: [Text], separator: csv.Separator) -> Bool {
  row.any(cell => {
    lines = cell.replace("\r", "\n").split('\n').list()
    parts = lines.flat_map(line => line.split(separator).list())
    lines.size > 1 and parts.size >= row.size and parts.any(is_measure_or_distance)
  })
}

fn is_measure_or_distance(text: Str) -> Bool {
  measure_named(text.trim().lower_ascii()) is not none or chainage.read(text) is some(:place(_))
}

fn hidden_row_mistake(sheet: csv.Reader) -> Text {
  "Row {sheet.row_number}: Take out the \" mark, which hides the row below."
}

fn read_entry(sheet: csv.Reader) -> Entry fails Mistake {
  [name, from, to, amount, date] =
    headings.map(heading => Text(sheet.get(heading) else "")) else panic("there are five headings")
  measure = measure_named(name.trim().lower_ascii())
    else fail Mistake { text: "The measure has to be gravel, ruts or ditches." }

  Entry { measure, from, to, amount, date }
}

table measure_named(name: Str) -> Measure? {
  "gravel" or "gravel depth"               => :gravel
  "ruts" or "rut" or "rut depth"           => :ruts
  "ditches" or "ditch" or "ditch blockage" => :ditches
  else                                     => none
}

// Distances are in plain meters, which a spreadsheet can add up.
pub fn write(readings: [Reading]) -> Text {
  var sheet = csv.Writer.for_people(',')
  sheet.write_row(headings)
  for it in readings {
    sheet.write_row([it.measure.name, "{it.span.from}", "{it.span.to}", "{it.amount}", "{it.date}"])
  }

  sheet.take_text()
}
