// Folding as the page shows it: the figure, and the jobs, notes and costs that follow from it.
import test_tabs { BrowserTab, css, open_tab, role }
import time
import ./page_steps { choose_from_menu, download_jobs, enter, open_file, start_new_road }
import ./rules/example { example_project }
import ./rules/fixtures { example_before_budgets, reading }
import ./rules/folding { FoldLimit }
import ./rules/gravel { Gravelling }
import ./rules/project { Project, Road }
import ./rules/span { Meter }
import ./rules/survey { Reading }
import ./rules/treatment { Treatment }
import ./test_road { drawn, money, open_project, point_at_meter, table_rows }

with test_tabs

const field = "Fold in jobs shorter than"

fn effect(tab: BrowserTab) -> List<Text> { tab.texts(css(".folding p")) }

fn download(tab: BrowserTab) -> List<Text> { download_jobs(tab).map(cells => cells.join(",")) }

table fault(work: Treatment, from: Meter, to: Meter) -> Reading {
  :light_grading   | _ | _ => reading(:ruts, from, to, 30)
  :heavy_grading   | _ | _ => reading(:ruts, from, to, 60)
  :new_gravel      | _ | _ => reading(:gravel, from, to, 40)
  :ditch_cleaning  | _ | _ => reading(:ditches, from, to, 40)
  :ditch_recutting | _ | _ => reading(:ditches, from, to, 80)
}

// A road of 1 km that was sound in October, and has no bridging or minimum clauses.
fn open_road(jobs: [(Treatment, Meter, Meter)], fold_limit: FoldLimit = 100) -> BrowserTab {
  date = time.Date.of(2026, 10, 1) else panic("that's a date")
  sound = [
    reading(:gravel, 0, 1000, 100), reading(:ruts, 0, 1000, 10), reading(:ditches, 0, 1000, 10),
  ]

  open_project(Project {
    road: Road { name: "Short road", length: 1000 },
    gravelling: Gravelling {},
    readings: sound.map(it => Reading { ..it, date })
      + jobs.map(((work, from, to)) => fault(work, from, to)),
    clauses: example_project().clauses[..6],
    fold_limit,
  })
}

fn listed(tab: BrowserTab) -> List<Text> { table_rows(tab, ".work-list") }

test "the example is unchanged at 200, and its three jobs of 200 m are folded in at 201" {
  set_time_limit(120s)

  tab = open_tab("/")
  before = download(tab)
  expect tab.value(field) == "0" and before.size == 18
  enter(tab, field, "200")
  expect download(tab) == before and effect(tab) == ["Folds in nothing on this road."]

  enter(tab, field, "201")
  rows = download(tab)
  expect rows.size == 15 and effect(tab) == ["Folds in 600 m."]
  expect rows.has(
    "S2,New gravel,900,1800,900,642,92,Bridges 90 m. Folds in 200 m.,10,1143000,Funded"
  )
  expect rows.has(
    "S8,New gravel,6000,7100,1100,773,111,Bridges 70 m. Folds in 400 m.,9,1379500,Waiting"
  )
  expect money(tab)[..4] == ["KSh 3,401,500", "KSh 1,668,000", "KSh 1,733,500", "KSh 132,000"]
}

test "at 351 the example's ditches fold too, and what was bridged counts only as folded" {
  set_time_limit(120s)

  tab = open_tab("/")
  enter(tab, field, "351")
  rows = download(tab)
  expect rows.size == 13 and effect(tab) == ["Folds in 1,250 m."]
  for start in [
    "D2,Ditch recutting,2500,3300,800,,,Folds in 300 m.,",
    "D3,Ditch cleaning,5730,5930,200,,,Lengthened by 140 m.,",
    "D4,Ditch recutting,6600,7450,850,,,Folds in 350 m.,",
  ] {
    expect rows.any(row => row.starts_with(start))
  }

  expect money(tab)[0] == "KSh 3,525,000" and money(tab)[3] == "KSh 8,500"

  // The clause itself still counts the 100 m that it bridged in a job that was folded.
  expect tab.texts(css(".effect"))[8] == "Adds 180 m."
}

test "a clause counts and outlines the meters that it added, even if they were folded afterwards" {
  set_time_limit(120s)

  tab = open_tab("/")
  for figure in ["0", "201", "351", "1000"] {
    enter(tab, field, figure)
    expect tab.texts(css(".effect"))[6..]
      == [160, 80, 180, 200, 250, 170, 140].map(meters => "Adds {meters} m.")

    // These are 1+750 to 1+800, 6+000 to 6+100 and 7+000 to 7+100, in thousandths of 8.4 km.
    tab.hover("Clause 11 minimum")
    expect drawn(tab, ".over-lanes", class: "spotlight") == ["208-214", "714-726", "833-845"]
  }
}

test "a job between two of equal length goes to the first, and otherwise to the longer" {
  grading = [(Treatment.heavy_grading, Meter(100), Meter(400)), (:light_grading, 400, 450)]
  expect listed(open_road(grading + [(:new_gravel, 450, 750)])) == [
    "S1|Heavy grading|0+100|0+450|350 m|||Folds in 50 m.|1||",
    "S2|New gravel|0+450|0+750|300 m|227 m³|33||2||",
  ]
  expect listed(open_road(grading + [(:new_gravel, 450, 751)])) == [
    "S1|Heavy grading|0+100|0+400|300 m||||1||",
    "S2|New gravel|0+400|0+751|351 m|254 m³|37|Folds in 50 m.|2||",
  ]
}

test "two jobs that a fold joins are one, and the diagram marks and explains the fold" {
  tab = open_road([
    (:ditch_recutting, 100, 300), (:ditch_cleaning, 300, 340), (:ditch_recutting, 340, 500),
  ])
  expect listed(tab) == ["D1|Ditch recutting|0+100|0+500|400 m|||Folds in 40 m.|1||"]
  expect drawn(tab, ".jobs.drainage")
    == ["sound 0-100", "ditch_recutting 100-500", "sound 500-1000"]
  expect drawn(tab, ".jobs.drainage", class: "added") == ["300-340"]

  point_at_meter(tab, 320)
  expect tab.texts(css(".outcome > *"))[2..] == [
    "D1: Ditch recutting",
    "This was folded in from a short job. By itself it needs ditch cleaning.",
  ]
}

test "a job that's still short after a fold is folded in turn, and each meter counts once" {
  tab = open_road(
    [(:light_grading, 100, 130), (:heavy_grading, 130, 210), (:new_gravel, 210, 500)],
    fold_limit: 110,
  )
  expect listed(tab) == [
    "S1|Heavy grading|0+100|0+210|110 m|||Folds in 30 m.|1||",
    "S2|New gravel|0+210|0+500|290 m|220 m³|32||2||",
  ]

  enter(tab, field, "111")
  expect listed(tab) == ["S1|New gravel|0+100|0+500|400 m|277 m³|40|Folds in 110 m.|1||"]
  expect effect(tab) == ["Folds in 110 m."]
}

test "short jobs stay if they're a meter apart, or meet only on different layers" {
  tab = open_road([
    (:light_grading, 100, 150), (:heavy_grading, 151, 400), (:ditch_cleaning, 400, 440),
  ])
  expect listed(tab) == [
    "S1|Light grading|0+100|0+150|50 m||||3||",
    "S2|Heavy grading|0+151|0+400|249 m||||2||",
    "D1|Ditch cleaning|0+400|0+440|40 m||||1||",
  ]
}

test "a short job of new gravel isn't given up for the grading beside it" {
  tab = open_road([(:light_grading, 100, 400), (:new_gravel, 400, 450)])
  expect listed(tab)
    == ["S1|Light grading|0+100|0+400|300 m||||2||", "S2|New gravel|0+400|0+450|50 m|38 m³|6||1||"]
  expect effect(tab) == ["Folds in nothing on this road."]
}

test "a figure that's refused is told its limits, and stays as it was" {
  set_time_limit(120s)

  tab = open_road([], fold_limit: 70)
  tab.type(field, "")
  for key in each("-1", "12.5", "1001", "").chars { tab.press("{key}") }
  tab.press("tab")
  expect tab.is_visible("“{field}” has to be a whole number, from 0 to 1,000.")
  expect tab.value(field) == "70" and tab.is_disabled("Undo")
  enter(tab, field, "1000")
  expect tab.value(field) == "1000"
}

test "a typed figure is one step of Undo, and is kept after a reload" {
  set_time_limit(120s)

  tab = open_tab("/")
  tab.type(field, "2")
  for key in ["0", "1", "tab"] { tab.press(key) }
  tab.click("Undo")
  expect tab.value(field) == "0" and download(tab).size == 18 and tab.is_disabled("Undo")
  tab.click("Redo")
  tab.reload()
  expect tab.value(field) == "201" and download(tab).size == 15
}

test "a file and a new road keep the figure, and an older file has 0" {
  set_time_limit(120s)

  office = open_tab("/")
  enter(office, field, "201")
  choose_from_menu(office, "Save to a file")

  tab = open_tab("/", browser: "phone")
  open_file(tab, office.downloads()[0].body)
  expect tab.value(field) == "201" and download(tab).size == 15

  start_new_road(tab, length: "3 km")
  expect tab.texts(css("h1")) == ["Ridge road"] and tab.value(field) == "201"

  open_file(office, example_before_budgets)
  expect office.value(field) == "0" and download(office).size == 18
}

test "a meter that a minimum added is explained as folded, and folding needs no minimum clause" {
  set_time_limit(120s)

  tab = open_tab("/")
  enter(tab, field, "201")
  point_at_meter(tab, 1775, road_length: 8400)
  expect tab.texts(css(".outcome > *"))[..3] == [
    "S2: New gravel",
    "Costs KSh 1,143,000. Funded.",
    "This was folded in from a short job. By itself it is sound. Lay 75 mm.",
  ]

  for number in reverse 10..=13 { tab.click("Delete clause {number}") }
  expect effect(tab) == ["Folds in 350 m."]
  expect download(tab).size == 15 and money(tab)[0] == "KSh 2,927,300"

  tab.resize(360, 740)
  tab.click(role(:tab, "Clauses"))
  expect tab.texts(css(".clauses h2"))[2..] == ["Set a minimum job", "Fold in short jobs"]
}
