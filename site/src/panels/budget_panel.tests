// The Budget tab, and the costs, priorities and statuses that it gives the example's jobs.
import test_tabs { BrowserTab, css, open_tab, role }
import time
import ../page_steps { add_key_stretch, download_jobs, enter, open_file, start_new_road }
import ../rules/example { example_project }
import ../rules/fixtures { example_before_budgets, reading }
import ../rules/survey { Reading }
import ../test_road { money, open_project }

with test_tabs

const budget = "Budget to spend"
const usual_order = "D5 D3 D4 D1 D2 D6 S7 S5 S3 S9 S11 S10 S2 S6 S1 S12 S4 S8"

fn set_figure(tab: BrowserTab, field: Str, text: Str) {
  tab.click(role(:tab, "Budget"))
  enter(tab, field, text)
}

data Row { name: Text, cost: Text, status: Text }

// The download's jobs, by priority.
fn jobs(tab: BrowserTab) -> List<Row> {
  tab.click(role(:tab, "Work list"))
  download_jobs(tab)
    .sorted_by(cells => cells[8].to_int() else panic("a job has no priority"))
    .map(cells => Row { name: cells[0], cost: cells[9], status: cells[10] })
}

fn names(rows: [Row]) -> Text { rows.map(row => row.name).join(" ") }

fn that_are(status: Str, rows: [Row]) -> Text { names(rows.filter(row => row.status == status)) }

test "a blank rate leaves its jobs unpriced and their gravel waiting, but a rate of 0 is free" {
  set_time_limit(120s)

  tab = open_tab("/")
  set_figure(tab, budget, "5,000,000")
  set_figure(tab, "Ditch recutting per meter", "")
  blank = jobs(tab)
  expect that_are("Not priced", blank) == "D5 D3"
  expect names(blank.filter(row => row.cost == "")) == "D5 D3"
  expect that_are("Waiting for drainage", blank) == "S10"
  expect blank.count(row => row.status == "Funded") == 15
  expect money(tab) == ["KSh 2,638,500", "KSh 1,649,500", "KSh 989,000", "KSh 3,350,500", "735 m³"]
  expect tab.texts(css(".money .warning")) == ["2 jobs not priced", "2 jobs not priced"]

  set_figure(tab, "Ditch recutting per meter", "0")
  set_figure(tab, budget, "0")
  free = jobs(tab)
  expect that_are("Funded", free) == "D5 D3" and free.count(row => row.status == "Waiting") == 16
}

test "a blank budget keeps the priorities and costs but gives no status, and one Undo restores it" {
  set_time_limit(120s)

  tab = open_tab("/")
  before = jobs(tab)
  set_figure(tab, budget, "")
  expect names(before) == usual_order and jobs(tab) == before.map(row => Row { ..row, status: "" })
  expect money(tab) == ["KSh 2,888,500"] and tab.count(css(".unfunded")) == 0
  tab.click("Undo")
  expect jobs(tab) == before and tab.count(css(".block.unfunded")) == 2 and tab.is_disabled("Undo")
}

test "the plan follows each key of a figure, with or without commas, and it's saved" {
  set_time_limit(120s)

  tab = open_tab("/")
  set_figure(tab, budget, "")
  tab.focus(budget)
  for key in each("1800000", "1,800,000").chars { tab.press("{key}") }
  expect money(tab)[3] == "KSh 214,000"
  tab.reload()
  expect money(tab)[3] == "KSh 214,000"
}

test "a figure that's refused is told its limits, and stays as it was" {
  set_time_limit(120s)

  (field, text, kept, limit) = each(
    (budget, "-1", "1,800,000", "2,000,000,000"),
    (budget, "12.5", "1,800,000", "2,000,000,000"),
    (budget, "2,000,000,001", "1,800,000", "2,000,000,000"),
    ("Light grading per meter", "100,001", "40", "100,000"),
    ("Gravel per loose m³", "100001", "1,500", "100,000"),
  )

  tab = open_tab("/")
  tab.click(role(:tab, "Budget"))
  tab.type(field, "")
  for key in text.chars { tab.press("{key}") }
  tab.press("enter")
  expect tab.is_visible("{field} has to be blank, or whole shillings from 0 to {limit}.")
  expect tab.value(field) == kept and tab.is_disabled("Undo")
}

test "a later reading takes a job's priority from the one that it overrules" {
  set_time_limit(120s)

  var project = example_project()
  date = time.Date.of(2027, 1, 5) else panic("that's a date")
  project.add_reading(Reading { ..reading(:ruts, 3800, 4250, 50), date })
  expect names(jobs(open_project(project))[6..11]) == "S5 S3 S7 S9 S11"
}

test "the example as an older page saved it has the same jobs and priorities, and no costs" {
  set_time_limit(120s)

  tab = open_tab("/")
  tab.store(if each(true, false) { :unsent } else { :local }, "gravel-road", example_before_budgets)
  tab.reload()
  rows = jobs(tab)
  expect names(rows) == usual_order and rows.all(row => row.cost == "" and row.status == "")
}

test "two tabs keep each other's figures" {
  set_time_limit(120s)

  (first, second) = (open_tab("/"), open_tab("/"))
  first.click(role(:tab, "Budget"))
  first.type(budget, "3")
  set_figure(second, "Gravel per loose m³", "0")
  first.type(budget, "3,000,000")
  expect money(second)[..4] == ["KSh 937,000", "KSh 937,000", "KSh 0", "KSh 2,063,000"]
  expect money(first) == money(second)
}

fn rank_gravel_first(tab: BrowserTab) {
  tab.click(role(:tab, "Budget"))
  tab.press_in(css(".ranking li:nth-child(4) button"), "space")
  for key in ["up", "up", "up", "space"] { tab.press(key) }
}

test "gravel at the top of the ranking is funded with its drainage, or waits for it" {
  set_time_limit(120s)

  tab = open_tab("/")
  rank_gravel_first(tab)
  set_figure(tab, budget, "1,114,000")
  exact = jobs(tab)
  expect that_are("Funded", exact) == "S10 D5" and names(exact[..4]) == "S10 S2 S6 D5"
  expect money(tab)[3] == "KSh 0"

  set_figure(tab, budget, "1,113,999")
  short = jobs(tab)
  expect that_are("Waiting for drainage", short) == "S10"
  expect that_are("Funded", short) == "S2 D4 D1 D2 D6 S7 S4"
  expect short.count(row => row.status == "Waiting") == 10 and money(tab)[3] == "KSh 2,499"

  for _ in 0..3 { tab.click("Undo") }
  expect names(jobs(tab)) == usual_order and tab.is_disabled("Undo")
}

test "a key stretch puts first just the jobs that share a meter with it" {
  set_time_limit(120s)

  tab = open_tab("/")
  set_figure(tab, budget, "354,000")
  add_key_stretch(tab, "3+300", "3+400")
  touching = jobs(tab)
  expect touching[0].name == "S6" and that_are("Funded", touching) == "S6"
  expect money(tab)[3] == "KSh 0"

  tab.click(role(:tab, "Budget"))
  tab.click("Correct key stretch from 3+300 to 3+400")
  tab.type("From", "3+299")
  tab.click("Save")
  sharing = jobs(tab)
  expect names(sharing[..2]) == "D3 S6" and that_are("Funded", sharing) == "D3 D5 D4 D1 D2 D6"
  expect sharing[1].status == "Waiting" and money(tab)[3] == "KSh 5,000"

  tab.click(role(:tab, "Budget"))
  tab.click("Delete key stretch from 3+299 to 3+400")
  expect names(jobs(tab)) == usual_order
}

test "a file keeps all of the tab, and a new road only the rates, price and ranking" {
  set_time_limit(120s)

  office = open_tab("/")
  rank_gravel_first(office)
  set_figure(office, budget, "354,000")
  add_key_stretch(office, "3+299", "3+400")
  for step in ["Road and gravel", "Save", "Project", "Save to a file"] { office.click(step) }

  tab = open_tab("/", browser: "phone")
  open_file(tab, office.downloads()[0].body)
  expect jobs(tab) == jobs(office) and names(jobs(tab)[..3]) == "S6 D3 S10"
  expect money(tab)[1] == "KSh 354,000"

  start_new_road(tab)
  tab.click(role(:tab, "Budget"))
  expect Treatment.all.map(work => tab.value("{work.label} per meter"))
    == ["40", "120", "200", "60", "250"]
  expect tab.value("Gravel per loose m³") == "1,500" and tab.value(budget) == ""
  expect tab.texts(css(".ranking .named-tone"))[0] == "New gravel"
  expect tab.count(css(".key-stretches li")) == 0
}
