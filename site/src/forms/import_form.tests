import test_tabs { css, open_tab, role }
import ../page_steps { open_import }
import ../rules/project { Project }
import ../test_road { open_project, open_test_road, test_project, totals }

with test_tabs

const box = css("textarea")

test "a downloaded survey can be imported onto an empty road, and only once" {
  first = open_test_road()
  first.click(role(:tab, "Readings"))
  first.click("Download")
  file = first.downloads()[0]

  tab = open_project(Project { ..test_project(), readings: [] })
  tab.add_file("survey.csv", "text/csv", file.body)
  for news in ["Added 10 readings.", "Added 0 readings, and skipped 10 already here."] {
    open_import(tab)
    tab.drop_files(css(".drop-zone"), ["survey.csv"])
    tab.click("Add the readings")
    expect tab.is_visible(news)
    expect totals(tab) == ["280 m", "300 m", "219 m³", "650 m", "200 m"]
  }

  tab.click("Undo")
  expect totals(tab)[4] == "1,000 m"
}

test "a sheet with a mistake adds nothing until it's mended" {
  tab = open_test_road()
  open_import(tab)
  expect tab.is_disabled("Add the readings")
  sheet =
    "measure,from,to,reading,date\nditches,800,900,0,2026-11-01\nditches,900,1100,0,2026-11-01"
  tab.type(box, sheet)
  tab.click("Add the readings")
  expect tab.texts(css("dialog li")) == ["Row 3: The road ends at 1+000."]
  expect totals(tab)[4] == "200 m"

  tab.type(box, sheet.replace("1100", "1000"))
  tab.click("Add the readings")
  expect totals(tab)[4] == "100 m"
}

test "a date that can't be read is quoted, and a blank one is asked for" {
  tab = open_test_road()
  open_import(tab)
  advice = "can't be read as a day. Write it as 14/10/2026 (day first) or 2026-10-14."
  long = "x".repeat(200)
  for (date, said) in [
    ("14/10/26", "Row 2: “14/10/26” {advice}"),
    ("", "Row 2: Give the day of the survey."),
    (long, "Row 2: “{long}” {advice}"),
  ] {
    tab.type(box, "measure,from,to,reading,date\nruts,0,9,0,{date}\nruts,9,20,0,2026-11-01")
    tab.click("Add the readings")
    expect tab.texts(css("dialog li")) == [said]
    expect not tab.overflows_horizontally(css("dialog .alert"))
  }

  tab.click("Cancel")
  expect tab.is_disabled("Undo")
}

test "the second of two dropped sheets isn't left out in silence" {
  tab = open_test_road()
  open_import(tab)
  for measure in ["ruts", "gravel"] {
    tab.add_file(
      "{measure}.csv",
      "text/csv",
      "measure,from,to,reading,date\n{measure},0,100,10,2026-12-01",
    )
  }

  tab.drop_files(css(".drop-zone"), ["ruts.csv", "gravel.csv"])
  expect tab.texts(css("dialog li")) == ["Drop one file at a time."]
  expect tab.is_disabled("Add the readings")
}

test "only a sheet's first five mistakes are listed, and one with no rows is told so" {
  tab = open_tab("/")
  open_import(tab)
  headings = "measure,from,to,reading,date"
  tab.type(box, headings + "\nruts,0,9000,10,2026-11-01".repeat(7))
  tab.click("Add the readings")
  expect tab.texts(css("dialog li"))
    == [2, 3, 4, 5, 6].map(row => "Row {row}: The road ends at 8+400.") + ["And 2 more."]

  tab.type(box, headings)
  tab.click("Add the readings")
  expect tab.texts(css("dialog li")) == ["There are no readings under the headings."]
  tab.click("Cancel")
  expect tab.is_disabled("Undo")
}
