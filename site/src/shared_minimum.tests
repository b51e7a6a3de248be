// Short jobs that lie close together share one minimum length. These read that back from the page.
import test_tabs { BrowserTab, css }
import ./page_steps { download_work_list }
import ./rules/clauses { Clause }
import ./rules/fixtures { bridge, choose, minimum, reading }
import ./rules/gravel { Gravelling }
import ./rules/project { Project, Road }
import ./rules/span { Meter }
import ./rules/survey { Reading }
import ./test_road { open_project, point_at_meter, table_rows }

with test_tabs

fn sound(from: Meter, to: Meter) -> List<Reading> {
  [reading(:gravel, from, to, 100), reading(:ruts, from, to, 10), reading(:ditches, from, to, 10)]
}

fn patch(from: Meter, to: Meter) -> Reading { reading(:gravel, from, to, 30) }

fn open_road(readings: List<Reading>, more_clauses: List<Clause> = []) -> BrowserTab {
  clauses: List<Clause> = [
    choose(:new_gravel, :gravel, :under, 50),
    choose(:light_grading, :ruts, :at_least, 25),
    choose(:ditch_cleaning, :ditches, :at_least, 30),
    minimum(:new_gravel, 300),
  ]

  open_project(Project {
    road: Road { name: "Patched road", length: 3000 },
    gravelling: Gravelling {},
    readings,
    clauses: clauses + more_clauses,
  })
}

// The work list of a road that's sound but for these readings.
fn jobs_for(faults: List<Reading>, more_clauses: List<Clause> = []) -> List<Text> {
  table_rows(open_road(sound(0, 3000) + faults, more_clauses), ".work-list")
}

test "two small patches share one minimum, and the gap counts as lengthened everywhere" {
  tab = open_road(sound(0, 3000) + [patch(1000, 1010), patch(1120, 1130)])
  expect table_rows(tab, ".work-list")
    == ["S1|New gravel|0+915|1+215|300 m|161 m³|23|Lengthened by 280 m.|1||"]
  expect tab.texts(css(".effect")).last() == "Adds 280 m."

  point_at_meter(tab, 1065, road_length: 3000)
  expect tab.texts(css(".outcome > *"))[..2]
    == ["S1: New gravel", "This lengthens a short job. By itself it is sound. Lay 75 mm."]

  expect download_work_list(tab).map(row => row.join("|"))
    == ["S1|New gravel|915|1215|300|161|23|Lengthened by 280 m.|1||"]
}

test "a gap of just what two jobs lack is filled, and one a meter longer isn't" {
  expect jobs_for([patch(1000, 1100), patch(1500, 1600)])
    == ["S1|New gravel|1+000|1+600|600 m|372 m³|54|Lengthened by 400 m.|1||"]
  expect jobs_for([patch(1000, 1100), patch(1501, 1601)]) == [
    "S1|New gravel|0+900|1+200|300 m|186 m³|27|Lengthened by 200 m.|1||",
    "S2|New gravel|1+401|1+701|300 m|186 m³|27|Lengthened by 200 m.|2||",
  ]
}

test "a short job joins a long one over the grading between them" {
  expect jobs_for([patch(1000, 1100), reading(:ruts, 1100, 1250, 30), patch(1250, 1750)])
    == ["S1|New gravel|1+000|1+750|750 m|573 m³|82|Lengthened by 150 m.|1||"]
}

test "once the shorter gap is filled, the longer is too long" {
  expect jobs_for([patch(1000, 1100), patch(1350, 1450), patch(1500, 1900)]) == [
    "S1|New gravel|0+900|1+200|300 m|186 m³|27|Lengthened by 200 m.|1||",
    "S2|New gravel|1+350|1+900|550 m|439 m³|63|Lengthened by 50 m.|2||",
  ]
}

test "only the first of two equal gaps is filled" {
  expect jobs_for([patch(600, 1000), patch(1200, 1300), patch(1500, 1900)]) == [
    "S1|New gravel|0+600|1+300|700 m|516 m³|74|Lengthened by 200 m.|1||",
    "S2|New gravel|1+500|1+900|400 m|330 m³|48||2||",
  ]
}

test "one unknown meter keeps two patches apart" {
  tab = open_road(sound(0, 1060) + sound(1061, 3000) + [patch(1000, 1010), patch(1120, 1130)])
  expect table_rows(tab, ".work-list") == [
    "S1|New gravel|0+760|1+060|300 m|158 m³|23|Lengthened by 290 m.|1||",
    "S2|New gravel|1+061|1+361|300 m|158 m³|23|Lengthened by 290 m.|2||",
  ]
  expect tab.texts(css(".unknown-note"))
    == ["Surface unknown: 1+060 to 1+061", "Drainage unknown: 1+060 to 1+061"]
}

test "ditches are bridged, then share their minimum, and then grow" {
  blocked = [1000, 1070, 1150].map(from => reading(:ditches, from, from + 20, 50))
  expect jobs_for(blocked, [bridge(:ditch_cleaning, 50), minimum(:ditch_cleaning, 200)])
    == ["D1|Ditch cleaning|0+985|1+185|200 m|||Bridges 50 m. Lengthened by 90 m.|1||"]
}
