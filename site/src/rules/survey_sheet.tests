import ./example { example_project }
import ./fixtures { reading }

fn read_lines(lines: [Str]) -> Outcome {
  read(lines.join("\n"), 10_000, time.Date.of(2027, 1, 1) else panic("that's a date"))
}

test "a downloaded survey reads back" {
  readings = example_project().readings
  expect read_lines([write(readings)]) == :readings(readings)
}

test "cells pasted from a spreadsheet are read, in any order of columns" {
  outcome = read_lines([
    "Date\tFrom\tTo\tMeasure\tReading \tRemarks",
    "2/11/2026\t0+100\t0+300\tRut depth\t40\tby the school",
    "\t\t\t\t\t",
    "2026-11-01\t2000\t2.5 km\tditch\t75\t",
  ])

  expect outcome
    == :readings([reading(:ruts, 100, 300, 40, day: 2), reading(:ditches, 2000, 2500, 75)])
}

test "every row with a mistake is named, and nothing is read" {
  outcome = read_lines([
    "measure,from,to,reading,date",
    "gravel,0,100,50,2026-11-01",
    "potholes,0,100,50,2026-11-01",
    "",
    "ruts,0,100,,2026-11-01",
  ])

  expect outcome == :mistakes([
    "Row 3: The measure has to be gravel, ruts or ditches.",
    "Row 5: Rut depth has to be a whole number, from 0 to 500 mm.",
  ])
}

test "a sheet with no headings, or a broken row, is refused" {
  expect read_lines(["gravel,0,100,50,2026-11-01"])
    == :mistakes(["The first row has to name the columns: measure, from, to, reading, date."])
  expect read_lines(["measure,from,to,reading,date", "gravel,0,100"]) is :mistakes([_])
}

test "ditto marks can't hide a reading, whichever column they're in" {
  column = each(0..=5)
  separator = each(",", "\t")
  lines = [
    ("measure,from,to,reading,date", "remarks"),
    ("ruts,0,100,10,2026-11-01", "after rain"),
    ("ruts,100,200,10,2026-11-01", `"`),
    ("ruts,200,300,90,2026-11-01", `"`),
  ].map(((line, remark)) => {
    cells = line.split(',').list()
    (cells[..column] + [remark] + cells[column..]).join(separator)
  })

  expect read_lines(lines) == :mistakes([`Row 3: Take out the " mark, which hides the row below.`])
}

test "ditto marks can't hide a row that lacks its measure" {
  measure = each("", "rutts", `""`)
  expect read_lines([
    "measure,from,to,reading,date,remarks",
    `ruts,0,100,10,2026-11-01,"`,
    "{measure},100,200,90,2026-11-01,\"",
  ]) == :mistakes([`Row 2: Take out the " mark, which hides the row below.`])
}

test "a mark among the headings can't hide the first reading" {
  expect read_lines([
    `measure,from,to,reading,date,"remarks`,
    `ruts,0,100,90,2026-11-01,6"`,
    "ruts,100,200,10,2026-11-01,",
  ]) == :mistakes([`Row 1: Take out the " mark, which hides the row below.`])
}

test "ditto marks can't hide a reading in a file from an old Mac" {
  lines = [
    "measure,from,to,reading,date,remarks",
    `ruts,0,100,10,2026-11-01,"`,
    `ruts,100,200,90,2026-11-01,"`,
  ]

  expect read_lines([lines.join("\r")])
    == :mistakes([`Row 2: Take out the " mark, which hides the row below.`])
}

test "a remark may still run over several lines" {
  outcome = read_lines([
    "measure,from,to,reading,date,remarks",
    `ruts,0,100,10,2026-11-01,"seen by Ann, Bo, Cy, Di, Ed and Flo,`,
    `who found more ruts"`,
    `ruts,100,200,90,2026-11-01,"worst for`,
    `ruts"`,
  ])

  expect outcome == :readings([reading(:ruts, 0, 100, 10), reading(:ruts, 100, 200, 90)])
}

table Remark | cell: Str {
  plain      | "after rain"
  ditto      | `"`
  unclosed   | `"deep`
  inches     | `6"`
}

table Spelling | cell: Str {
  right        | "ruts"
  wrong        | "rutts"
  blank        | ""
}

type Column = Int where 0 <= it <= 5
type Rows = List<(Spelling, Remark)> where it.size <= 3

test "a sheet gives a reading for each of its rows, or is refused" (
  heading: Remark,
  rows: Rows,
  column: Column,
) {
  separator = each(",", "\t", ";")
  ending = each("\n", "\r\n", "\r")
  var lines: List<(Text, Remark)> = [("measure,from,to,reading,date", heading)]
  for i, (spelling, remark) in rows {
    lines.push(("{spelling.cell},{i},{i + 1},90,2026-11-01", remark))
  }

  written = lines.map(((line, remark)) => {
    cells = line.split(',').list()
    (cells[..column] + [remark.cell] + cells[column..]).join(separator)
  })

  match read_lines([written.join(ending)]) {
    :readings(found) => expect found == List.filled_by(rows.size, i => reading(:ruts, i, i + 1, 90))
    :mistakes(_) => expect heading != :plain or rows.any(row => row != (:right, :plain))
  }
}

test "no text makes it panic" (text: Text) {
  _ = read_lines(["measure,from,to,reading,date", text])
}
