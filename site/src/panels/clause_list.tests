import test_tabs { BrowserTab, css, open_tab }
import ../page_steps { enter }
import ../test_road { drawn, open_test_road, totals }

with test_tabs

fn gravel_jobs(tab: BrowserTab) -> List<Text> {
  drawn(tab, ".jobs.surface").filter(block => block.starts_with("new_gravel"))
}

test "changing a limit plans the road again, and is kept after a reload" {
  tab = open_test_road()
  enter(tab, "Clause 1 test 1 amount", "45")
  expect gravel_jobs(tab) == ["new_gravel 100-200"]
  tab.reload()
  expect tab.value("Clause 1 test 1 amount") == "45" and totals(tab)[1] == "100 m"
}

test "a gap is bridged only while its clause is on and long enough" {
  tab = open_test_road()
  enter(tab, "Clause 6 gap", "39")
  expect gravel_jobs(tab) == ["new_gravel 100-200", "new_gravel 240-400"]
  enter(tab, "Clause 6 gap", "40")
  expect gravel_jobs(tab) == ["new_gravel 100-400"]
  tab.click("Clause 6 is on")
  expect gravel_jobs(tab).size == 2
}

test "a clause can be built from two tests" {
  tab = open_test_road()
  tab.click("Add a treatment clause")
  expect tab.is_focused("Clause 6 treatment")
  tab.type("Clause 6 treatment", "New gravel")
  tab.type("Clause 6 test 1 comparison", "under")
  tab.click("Add a test to clause 6")
  tab.type("Clause 6 test 2 measure", "Ditch blockage")
  expect tab.value("Clause 6 test 2 amount") == "30"
  expect gravel_jobs(tab) == ["new_gravel 100-400", "new_gravel 600-650"]

  tab.click("Remove clause 6 test 2")
  expect gravel_jobs(tab) == ["new_gravel 0-700", "new_gravel 780-900"]
}

test "a new minimum lengthens its jobs" {
  tab = open_test_road()
  tab.click("Add a minimum clause")
  enter(tab, "Clause 9 minimum", "120")
  expect drawn(tab, ".jobs.surface").has("heavy_grading 680-800")
}

test "a limit that's blank, negative or not whole changes nothing" {
  tab = open_test_road()
  for text in ["", "-5", "12.5", "9999"] {
    enter(tab, "Clause 1 test 1 amount", text)
    expect tab.value("Clause 1 test 1 amount") == "50" and tab.is_disabled("Undo")
  }
}

test "deleting a clause can be undone and redone, by button or by key" {
  tab = open_test_road()
  tab.click("Delete clause 1")
  expect gravel_jobs(tab).is_empty() and tab.value("Clause 1 treatment") == "heavy_grading"
  tab.click("Undo")
  expect gravel_jobs(tab) == ["new_gravel 100-400"] and tab.is_disabled("Undo")
  tab.press("ctrl+shift+z")
  expect gravel_jobs(tab).is_empty() and tab.is_disabled("Redo")
  tab.press("ctrl+z")
  expect tab.count(css(".clause")) == 8
}

test "two tabs keep each other's changes, and neither can undo the other's" {
  first = open_test_road()
  second = open_tab("/")
  first.click("Delete clause 8")
  second.click("Delete clause 7")
  expect first.count(css(".clause")) == 6 and second.count(css(".clause")) == 6
  expect first.is_disabled("Undo") and second.is_enabled("Undo")
}

test "each clause says what it does to this road" {
  tab = open_test_road()
  expect tab.texts(css(".effect")) == [
    "Chooses 260 m.",
    "Chooses 80 m.",
    "Chooses 90 m. Heavier work wins 80 m more.",
    "Chooses 150 m.",
    "Chooses 50 m. Heavier work wins 150 m more.",
    "Adds 40 m.",
    "Adds 110 m.",
    "Adds 450 m.",
  ]
}

test "a clause that does nothing says why" {
  tab = open_test_road()
  enter(tab, "Clause 1 test 1 amount", "10")
  enter(tab, "Clause 3 test 1 amount", "55")
  tab.click("Clause 4 is on")
  tab.type("Clause 7 treatment", "Ditch cleaning")
  effects = tab.texts(css(".effect"))
  expect effects[0] == "Matches nothing on this road."
  expect effects[2] == "Heavier work wins wherever this matches."
  expect effects[3] == "Switched off."
  expect effects[5] == "Adds nothing on this road."
  expect effects[6] == "A clause with a greater length overrules this."
}

test "the diagram outlines the stretches of the clause that's pointed at, or else being edited" {
  tab = open_test_road()
  tab.focus("Clause 3 treatment")
  expect drawn(tab, ".over-lanes", class: "spotlight") == ["500-540", "900-950"]
  tab.hover("Clause 6 gap")
  expect drawn(tab, ".over-lanes", class: "spotlight") == ["200-240"]
  tab.click("Delete clause 6")
  tab.click(css("h1"))
  expect drawn(tab, ".over-lanes", class: "spotlight").is_empty()
}

test "the plan follows each key, and a typed number is one step of Undo" {
  tab = open_test_road()
  tab.type("Clause 6 gap", "3")
  expect gravel_jobs(tab).size == 2
  tab.press("0")
  tab.press("0")
  expect tab.value("Clause 6 gap") == "300" and gravel_jobs(tab).size == 1
  tab.type("Clause 7 minimum", "70")

  tab.click("Undo")
  expect tab.value("Clause 7 minimum") == "100" and tab.value("Clause 6 gap") == "300"
  tab.click("Undo")
  expect tab.value("Clause 6 gap") == "50" and tab.is_disabled("Undo")
}

test "a limit that's typed on past its range goes back to what it was" {
  tab = open_test_road()
  tab.type("Clause 1 test 1 amount", "6")
  for key in ["0", "0", "tab"] { tab.press(key) }
  expect tab.value("Clause 1 test 1 amount") == "50" and totals(tab)[1] == "300 m"
  expect tab.is_visible("Clause 1 test 1 amount has to be a whole number, from 0 to 500.")
}

test "the arrow keys nudge a limit, as far as its measure goes" {
  tab = open_test_road()
  tab.press_in("Clause 1 test 1 amount", "down")
  expect tab.value("Clause 1 test 1 amount") == "45" and totals(tab)[1] == "100 m"
  for _ in 0..6 { tab.press_in("Clause 4 test 1 amount", "up") }
  expect tab.value("Clause 4 test 1 amount") == "100"
}
