import test_tabs { css, open_tab }
import ../page_steps { download_work_list }
import ../rules/clauses { Clause }
import ../rules/fixtures { reading }
import ../rules/project { Project }
import ../rules/survey { Measure, Reading }
import ../test_road { open_project, open_test_road, patchy_project, table_rows, test_project }

with test_tabs

test "the work list gives each job's distances, gravel and notes, along the road" {
  expect table_rows(open_test_road(), ".work-list") == [
    "S1|New gravel|0+100|0+400|300 m|219 m³|32|Bridges 40 m.|4||",
    "D1|Ditch recutting|0+150|0+300|150 m||||1||",
    "D2|Ditch cleaning|0+300|0+800|500 m|||Lengthened by 450 m. No room to reach its minimum.|2||",
    "S2|Light grading|0+470|0+570|100 m|||Lengthened by 60 m.|5||",
    "S3|Heavy grading|0+700|0+780|80 m||||3||",
    "S4|Light grading|0+850|0+950|100 m|||Lengthened by 50 m. 50 m is only partly surveyed.|6||",
  ]
}

test "lengths sort as numbers" {
  tab = open_test_road()
  tab.click("Length")
  expect tab.texts(css(".work-list td b")) == ["S3", "S2", "S4", "D1", "S1", "D2"]
}

test "priorities sort as numbers, and the download keeps its order and has plain digits" {
  tab = open_tab("/")
  tab.resize(1280, 2400)
  tab.click("Priority")
  expect tab.texts(css(".work-list td b")).join(" ")
    == "D5 D3 D4 D1 D2 D6 S7 S5 S3 S9 S11 S10 S2 S6 S1 S12 S4 S8"

  tab.click("Download the work list")
  lines = tab.downloads()[0].text().lines()
  expect lines[0].ends_with(",Loads,Notes,Priority,Cost (KSh),Status")
  expect lines[3] == "S2,New gravel,900,1600,700,539,77,Bridges 90 m.,13,948500,Waiting"
}

test "the downloaded list has the same jobs, in plain meters" {
  tab = open_test_road()
  rows = download_work_list(tab)
  expect tab.downloads()[0].name == "Test road work list.csv" and rows.size == 8
  expect rows[0].join("|") == "S1|New gravel|100|400|300|219|32|Bridges 40 m.|4||"
  expect rows[2].join("|")
    == "D2|Ditch cleaning|300|800|500|||Lengthened by 450 m. No room to reach its minimum.|2||"
}

test "the list and its download both name the stretches that are unknown" {
  tab = open_test_road()
  expect tab.texts(css(".unknown-note"))
    == ["Surface unknown: 0+950 to 1+000", "Drainage unknown: 0+800 to 1+000"]
  expect download_work_list(tab)[6..].map(row => row.join("|")) == [
    "|Surface unknown|950|1000|50|||Survey this.|||",
    "|Drainage unknown|800|1000|200|||Survey this.|||",
  ]
}

test "every unknown stretch is named, however short, and not just a layer's first" {
  tab = open_project(patchy_project())
  expect tab.texts(css(".unknown-note")) == [
    "Surface unknown: 0+000 to 0+050, 0+400 to 0+500, 0+700 to 0+701, 0+900 to 1+000",
    "Drainage unknown: 0+000 to 0+100, 0+300 to 0+600, 0+800 to 1+000",
  ]

  expect download_work_list(tab).map(row => row[..5].join("|")) == [
    "S1|Heavy grading|200|300|100",
    "|Surface unknown|0|50|50",
    "|Surface unknown|400|500|100",
    "|Surface unknown|700|701|1",
    "|Surface unknown|900|1000|100",
    "|Drainage unknown|0|100|100",
    "|Drainage unknown|300|600|300",
    "|Drainage unknown|800|1000|200",
  ]
}

test "an empty list says why it's empty" {
  expect open_project(Project { ..test_project(), readings: [] })
    .is_visible("There's nothing to plan until the road has survey readings.")
  expect open_project(Project { ..test_project(), clauses: [] })
    .is_visible("No clause asks for work on the road that has been surveyed.")
}

test "a road with no jobs can still hand over its unknown stretches" {
  tab = open_project(Project { ..test_project(), clauses: [] })
  expect tab.is_enabled("Download the work list")
  expect download_work_list(tab).map(row => row[1..4].join("|"))
    == ["Surface unknown|900|1000", "Drainage unknown|800|1000"]
}

test "the download has a row for all that the list shows, with or without jobs or unknown road" {
  set_time_limit(120s)

  whole = Measure.all.map(measure => reading(measure, 0, 1000, 60))
  readings = each(List<Reading>(), whole.filter(it => it.measure != :ditches), whole)
  clauses = each(List<Clause>(), test_project().clauses)
  tab = open_project(Project { ..test_project(), readings, clauses })
  expect tab.is_enabled("Download the work list")

  // Each layer of these roads is unknown in one stretch at most.
  shown = tab.count(css(".work-list td b")) + tab.count(css(".unknown-note"))
  expect download_work_list(tab).size == shown
}
