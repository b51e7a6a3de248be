import test_tabs { BrowserTab, css, role }
import ../test_road { drawn, open_test_road, table_rows, totals }

with test_tabs

fn open_readings() -> BrowserTab {
  tab = open_test_road()
  tab.click(role(:tab, "Readings"))
  tab
}

fn fill(tab: BrowserTab, from: Str, to: Str, amount: Str) {
  tab.type("From", from)
  tab.type("To", to)
  tab.type("Reading (mm)", amount)
}

test "the readings are listed along the road, with how much of each is overruled" {
  rows = table_rows(open_readings(), ".readings")
  expect rows.size == 10
  expect rows[0] == "Gravel depth|0+000|0+900|100 mm|Nov 1, 2026|Overruled on 260 m.|"
  expect rows[4] == "Ditch blockage|0+150|0+300|80%|Nov 1, 2026||"
}

test "a new reading turns unknown road into work" {
  tab = open_readings()
  tab.click("Add a reading")
  fill(tab, "0+900", "1 km", "20")
  tab.click("Save")
  expect not tab.is_visible(css("dialog"))
  expect drawn(tab, ".jobs.surface").last() == "new_gravel 900-1000"
}

test "a mistake is explained, and what was typed stays" {
  tab = open_readings()
  tab.click("Add a reading")
  fill(tab, "0+900", "1+200", "20")
  tab.click("Save")
  expect tab.texts(css("dialog .alert")) == ["The road ends at 1+000."]
  expect tab.value("From") == "0+900"
  tab.press("escape")
  expect tab.is_disabled("Undo")
  tab.click("Add a reading")
  expect tab.value("From") == "" and tab.count(css("dialog .alert")) == 0
}

// The date field stops Save by itself, but not the button beside it.
test "a year that's typed as two digits is refused" {
  tab = open_readings()
  tab.click("Add a reading")
  fill(tab, "0+000", "0+100", "20")

  // This is what the browser's date field makes of 9 December 26.
  tab.type("Surveyed on", "0026-12-09")
  tab.click("Save and add the next")
  expect tab.texts(css("dialog .alert")) == ["Write the year of the survey in full, as in 2026."]
  tab.type("Surveyed on", "2026-12-09")
  tab.click("Save")
  expect drawn(tab, ".jobs.surface").first() == "new_gravel 0-400"
}

test "the next reading starts where the last one ended" {
  tab = open_readings()
  tab.click("Add a reading")
  fill(tab, "900", "960", "20")
  tab.click("Save and add the next")
  expect tab.value("From") == "960" and tab.value("Reading (mm)") == "" and tab.is_focused("To")

  // A second press has nothing to save.
  tab.click("Save and add the next")
  tab.click("Close")
  expect table_rows(tab, ".readings").size == 11
}

test "a corrected reading replaces the old one, in one step of Undo" {
  tab = open_readings()
  tab.click("Correct gravel depth from 0+240 to 0+400")
  expect tab.value("Reading (mm)") == "45" and tab.value("Surveyed on") == "2026-11-01"
  tab.type("Reading (mm)", "60")
  tab.press("enter")
  expect totals(tab)[1] == "100 m" and table_rows(tab, ".readings").size == 10
  tab.click("Undo")
  expect totals(tab)[1] == "300 m" and tab.is_disabled("Undo")
}

test "deleting a reading leaves its road unknown" {
  tab = open_readings()
  tab.click("Delete ditch blockage from 0+000 to 0+800")
  expect drawn(tab, ".jobs.drainage") == [
    "unknown 0-150",
    "ditch_recutting 150-300",
    "unknown 300-600",
    "ditch_cleaning 600-650",
    "unknown 650-1000",
  ]
}
