import json
import test_tabs { css, open_tab }
import time
import ../page_steps { choose_from_menu, open_file, open_import }
import ../rules/example { example_project }
import ../rules/span { Meter }
import ../rules/survey_sheet
import ../test_road { open_test_road, test_project, totals }

with test_tabs

test "a road that's saved to a file opens in another browser" {
  office = open_test_road()
  choose_from_menu(office, "Save to a file")
  file = office.downloads()[0]
  expect file.name == "Test road.json"

  field = open_tab("/", browser: "phone")
  open_file(field, file.body)
  expect field.count(css("dialog")) == 0 and field.texts(css("h1")) == ["Test road"]
  expect totals(field) == totals(office)
}

test "a file that isn't a road, or has a reading off its end, changes nothing" {
  tab = open_test_road()
  saved = json.encode(test_project())
  for (text, mistake) in [
    (Text("measure,from,to"), "That isn't a road saved from this page."),
    (
      saved.replace(`"length":1000`, `"length":920`),
      "The reading from 0+000 to 0+950 is wrong. The road ends at 0+920.",
    ),
  ] {
    open_file(tab, text)
    expect tab.texts(css("dialog .alert")) == [mistake]
    tab.click("Cancel")
  }

  expect tab.is_disabled("Undo")
}

test "a road that was saved with a short year still opens" {
  tab = open_tab("/")
  open_file(tab, json.encode(test_project()).replace("2026-11-09", "0026-11-09"))
  expect tab.count(css("dialog")) == 0 and tab.texts(css("h1")) == ["Test road"]
}

// Saves the example with another year and another end for its first reading.
fn edited_example(year: Int, to: Meter) -> Text {
  var project = example_project()
  project.readings[0].date = time.Date.of(year, 10, 12) else panic("that's a date")
  project.readings[0].span.to = to
  json.encode(project)
}

test "a file's reading is checked against the road's end and then today, but may be of any age" {
  tab = open_tab("/")
  for (to, mistake) in [
    (450, "The reading from 0+000 to 0+450 is wrong. The day of the survey is in the future."),
    (8401, "The reading from 0+000 to 8+401 is wrong. The road ends at 8+400."),
  ] {
    open_file(tab, edited_example(2099, to))
    expect tab.texts(css("dialog .alert")) == [mistake]
    tab.click("Cancel")
  }

  open_file(tab, edited_example(1899, 450))
  expect tab.count(css("dialog")) == 0
  expect tab.stored(:unsent, "gravel-road") == edited_example(1899, 450)
}

test "the example can be opened again, and that can be undone" {
  tab = open_test_road()
  choose_from_menu(tab, "Open a road")
  tab.click("Open the example")
  expect totals(tab)[2] == "1,301 m³"
  tab.click("Undo")
  expect totals(tab)[2] == "219 m³"
}

test "saved work that can't be read isn't passed off as the example" {
  tab = open_test_road()
  expect tab.count(css(".unreadable")) == 0
  tab.store(:unsent, "gravel-road", "damaged")
  expect tab.is_visible(css(".unreadable"))
}

test "each place that takes a dropped file takes just one, and says so" {
  set_time_limit(120s)

  is_import = each(false, true)
  names = List.filled_by(each(1, 2, 3), i => "file {i}")
  tab = open_tab("/")
  project = test_project()
  contents = if is_import { survey_sheet.write(project.readings) } else { json.encode(project) }
  for name in names { tab.add_file(name, "text/plain", contents) }
  if is_import { open_import(tab) } else { choose_from_menu(tab, "Open a road") }
  tab.drop_files(css(".drop-zone"), names)

  was_read = if is_import { tab.is_enabled("Add the readings") } else { tab.is_enabled("Undo") }
  expect was_read == (names.size == 1)
  expect tab.is_visible("Drop one file at a time.") == (names.size > 1)
}
