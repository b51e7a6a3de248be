import test_tabs { css, open_tab, role }
import ./page_steps { enter, open_import, start_new_road }
import ./rules/chainage { write, write_length }
import ./rules/gravel { Gravelling }
import ./rules/project { Project }
import ./rules/random_road { random_project }
import ./rules/slow_plan { list_slowly, unknown_slowly }
import ./rules/treatment { Layer }
import ./test_road { drawn, open_project, open_test_road, style, table_rows, test_project, totals }

with test_tabs

test "a first visit shows the example, planned" {
  tab = open_tab("/")
  expect tab.texts(css("h1")) == ["Kwa Mutiso – Kalembwa (example)"]
  expect totals(tab) == ["3,100 m", "1,700 m", "1,301 m³", "2,650 m", "1,400 m"]
}

test "the example's work list has each of its jobs, quantities, notes, costs and statuses" {
  tab = open_tab("/")
  tab.resize(1280, 2000)
  expect table_rows(tab, ".work-list") == [
    "S1|Light grading|0+300|0+900|600 m|||Bridges 80 m.|15|24,000|Funded",
    "D1|Ditch cleaning|0+700|1+500|800 m|||Bridges 80 m.|4|48,000|Funded",
    "S2|New gravel|0+900|1+600|700 m|539 m³|77|Bridges 90 m.|13|948,500|Waiting",
    "S3|Heavy grading|1+600|1+800|200 m|||Lengthened by 50 m.|9|24,000|Funded",
    "S4|Light grading|1+965|2+215|250 m|||Lengthened by 170 m.|17|10,000|Funded",
    "D2|Ditch cleaning|2+500|2+800|300 m||||5|18,000|Funded",
    "S5|Heavy grading|2+650|3+150|500 m||||8|60,000|Funded",
    "D3|Ditch recutting|2+800|3+300|500 m||||2|125,000|Funded",
    "S6|New gravel|3+300|3+600|300 m|196 m³|28|Lengthened by 200 m.|14|354,000|Waiting",
    "S7|Heavy grading|3+800|4+250|450 m||||7|54,000|Funded",
    "S8|Light grading|5+450|5+750|300 m||||18|12,000|Funded",
    "D4|Ditch cleaning|5+730|5+930|200 m|||Lengthened by 140 m.|3|12,000|Funded",
    "S9|Heavy grading|6+000|6+200|200 m|||Lengthened by 100 m.|10|24,000|Funded",
    "S10|New gravel|6+200|6+900|700 m|566 m³|81|Bridges 70 m.|12|989,000|Funded",
    "D5|Ditch recutting|6+600|7+100|500 m||||1|125,000|Funded",
    "S11|Heavy grading|6+900|7+100|200 m|||Lengthened by 100 m.|11|24,000|Funded",
    "D6|Ditch cleaning|7+100|7+450|350 m|||Bridges 100 m.|6|21,000|Funded",
    "S12|Light grading|7+400|7+800|400 m|||300 m is only partly surveyed.|16|16,000|Funded",
  ]
}

test "the README's steps give the jobs that it shows" {
  rows = """
    measure,from,to,reading,date
    gravel,0+000,2+000,100,2026-10-12
    gravel,0+400,0+600,30,2026-10-12
    gravel,0+650,0+800,40,2026-10-12
    ruts,0+000,1+800,10,2026-10-14
    ruts,1+200,1+300,60,2026-10-14
    ditches,0+000,2+000,10,2026-10-20
    ditches,0+500,0+900,80,2026-10-20
    """

  tab = open_tab("/")
  start_new_road(tab, name: "Ridge road", length: "2 km")
  open_import(tab)
  tab.type(css("textarea"), rows)
  tab.click("Add the readings")
  tab.click(role(:tab, "Budget"))
  enter(tab, "Budget to spend", "600,000")
  tab.click(role(:tab, "Work list"))

  // The gravel is (200 × 0.12 + 50 × 0.075 + 150 × 0.11) m² × 5.5 m × 1.25 = 304.2 m³.
  expect table_rows(tab, ".work-list") == [
    "S1|New gravel|0+400|0+800|400 m|305 m³|44|Bridges 50 m.|3|537,500|Waiting",
    "D1|Ditch recutting|0+500|0+900|400 m||||1|100,000|Funded",
    "S2|Heavy grading|1+150|1+350|200 m|||Lengthened by 100 m.|2|24,000|Funded",
  ]
  expect tab.texts(css(".unknown-note")) == ["Surface unknown: 1+800 to 2+000"]
}

test "the totals add up the jobs" {
  // The gravel is (100 × 0.12 + 40 × 0.075 + 160 × 0.105) m² × 5.5 m × 1.25 = 218.6 m³.
  tab = open_test_road()
  expect totals(tab) == ["280 m", "300 m", "219 m³", "650 m", "200 m"]
  expect tab.texts(css(".totals .muted"))
    == ["3 jobs", "1 job", "32 tipper loads", "2 jobs", "of 1,000 m"]
}

test "the diagram draws what's needed above the joined jobs" {
  tab = open_test_road()
  expect drawn(tab, ".needs.surface").filter(it => not it.starts_with("sound")) == [
    "new_gravel 100-200", "new_gravel 240-400", "light_grading 500-540", "heavy_grading 700-780",
    "light_grading 900-950", "unknown 950-1000",
  ]
  expect drawn(tab, ".jobs.surface") == [
    "sound 0-100", "new_gravel 100-400", "sound 400-470", "light_grading 470-570", "sound 570-700",
    "heavy_grading 700-780", "sound 780-850", "light_grading 850-950", "unknown 950-1000",
  ]
  expect drawn(tab, ".jobs.drainage")
    == ["sound 0-150", "ditch_recutting 150-300", "ditch_cleaning 300-800", "unknown 800-1000"]
  expect tab.texts(css(".jobs b")) == ["S1", "S2", "S3", "S4", "D1", "D2"]
}

test "the diagram marks what joining added, and what's only partly surveyed" {
  tab = open_test_road()
  expect drawn(tab, ".jobs.surface", class: "added") == ["200-240", "470-500", "540-570", "850-900"]
  expect drawn(tab, ".jobs.surface", class: "doubt") == ["900-950"]
  expect drawn(tab, ".needs.surface", class: "doubt") == ["900-950"]
}

test "with a budget, the diagram marks the jobs that wait or have no price, and changes no other way" {
  var project = test_project()
  project.prices.rates[:light_grading] = 40
  project.prices.rates[:ditch_recutting] = 0
  tab = open_project(project)
  blocks = drawn(tab, ".jobs.surface")
  expect tab.count(css(".unfunded")) == 0

  priced = open_project(Project { ..project, budget: 4000 })
  expect drawn(priced, ".jobs.surface", class: "unfunded").sorted()
    == ["100-400", "700-780", "850-950"]
  expect drawn(priced, ".jobs.drainage", class: "unfunded") == ["300-800"]
  expect drawn(priced, ".jobs.surface") == blocks and priced.is_visible("Not funded")
  expect priced.texts(css(".jobs b")) == ["S1", "S2", "S3", "S4", "D1", "D2"]
}

test "each reading is a bar of its height, colored by the work that it calls for" {
  tab = open_test_road()
  expect drawn(tab, ".gravel", class: "reading")
    == ["0-100", "new_gravel 100-200", "200-240", "new_gravel 240-400", "400-900"]
  expect drawn(tab, ".gravel") == ["unknown 900-1000"]
  expect tab.texts(css(".gravel .reading")) == ["100", "30", "100", "45", "100"]

  // The limit of 50 mm is half as high as a bar of 100 mm.
  expect style(tab, css(".gravel .reading:nth-of-type(1) i"), "height") == 680
  expect style(tab, css(".gravel hr"), "bottom") == 340
  expect style(tab, css(".landmark"), "left") == 600
}

test "a bar that several clauses match has the heaviest one's color, and each limit has a line" {
  tab = open_test_road()
  expect drawn(tab, ".ruts", class: "reading").has("heavy_grading 700-780")
  expect tab.count(css(".ruts hr")) == 2
  tab.click("Clause 2 is on")
  expect drawn(tab, ".ruts", class: "reading").has("light_grading 700-780")
  expect tab.count(css(".ruts hr")) == 1
}

test "a road with no readings is unknown from end to end" {
  tab = open_project(Project { ..test_project(), readings: [] })
  for lane in [
    ".gravel", ".ruts", ".ditches", ".needs.surface", ".jobs.surface", ".jobs.drainage",
  ] {
    expect drawn(tab, lane) == ["unknown 0-1000"]
  }

  expect totals(tab) == ["0 m", "0 m", "0 m³", "0 m", "1,000 m"]
}

// The last of these roads has jobs of just one meter.
test "the page shows all that the slow model plans" {
  set_time_limit(120s)

  project = random_project(each(u64(1), 2, 3, 6), Gravelling {})
  jobs = list_slowly(project)
  tab = open_project(project)

  // The window is tall enough for every row to be drawn.
  tab.resize(1280, 4000)
  expect table_rows(tab, ".work-list").map(row => row.split('|').list()[..5].join("|")) == jobs.map(
    it => [
      it.name,
      it.treatment.label,
      write(it.span.from),
      write(it.span.to),
      write_length(it.span.length()),
    ].join("|")
  )
  expect totals(tab)[2] == "{jobs.sum(it => it.gravel?.cubic_meters else 0)} m³"

  for layer in Layer.all {
    unknown = unknown_slowly(project, layer)
    lane = ".jobs.{layer.name}"
    expect tab.count(css("{lane} b")) == jobs.count(it => it.treatment.layer == layer)
    expect tab.count(css("{lane} [data-tone=unknown]")) == unknown.size
    expect tab.has_text(
      css(".lists"),
      "{layer.label} unknown: {unknown.map(chainage.write_span).join(", ")}",
    ) == not unknown.is_empty()
  }
}

test "clicking and typing at random never breaks the page" {
  set_time_limit(240s)

  open_test_road().run_random_steps(120)
}
