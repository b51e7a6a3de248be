import test_tabs { css, role }
import ../test_road { drawn, open_project, open_test_road, patchy_project, table_rows, totals }

with test_tabs

test "each missing reading is listed, and can be filled in from its row" {
  tab = open_test_road()
  tab.click(role(:tab, "Still to survey"))
  expect table_rows(tab, ".gaps") == [
    "Ditch blockage|0+800|1+000|200 m|Add a reading",
    "Gravel depth|0+900|1+000|100 m|Add a reading",
    "Rut depth|0+950|1+000|50 m|Add a reading",
  ]

  tab.click("Add a reading of ditch blockage from 0+800 to 1+000")
  expect tab.is_focused("Reading (%)")
  tab.type("Reading (%)", "0")
  tab.press("enter")
  expect tab.count(css("dialog")) == 0 and table_rows(tab, ".gaps").size == 2
  expect totals(tab)[4] == "100 m"

  // The short job now has room to reach its 600 m.
  expect drawn(tab, ".jobs.drainage")[2..]
    == ["sound 300-325", "ditch_cleaning 325-925", "sound 925-1000"]
}

test "a measure that's missing in several places is listed and counted for each" {
  tab = open_project(patchy_project())
  tab.click(role(:tab, "Still to survey"))
  expect table_rows(tab, ".gaps") == [
    "Gravel depth|0+000|0+050|50 m|Add a reading",
    "Ditch blockage|0+000|0+100|100 m|Add a reading",
    "Ditch blockage|0+300|0+600|300 m|Add a reading",
    "Gravel depth|0+400|0+500|100 m|Add a reading",
    "Gravel depth|0+700|0+701|1 m|Add a reading",
    "Ditch blockage|0+800|1+000|200 m|Add a reading",
    "Gravel depth|0+900|1+000|100 m|Add a reading",
  ]

  // A meter that lacks two readings counts once.
  expect totals(tab)[4] == "601 m"
}
