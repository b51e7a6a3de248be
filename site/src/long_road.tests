import test_tabs { css, role }
import ./page_steps { choose_from_menu, download_work_list }
import ./rules/example { example_project }
import ./rules/fixtures { reading }
import ./rules/project { Project, Road }
import ./rules/survey { Reading }
import ./test_road { open_project, table_rows, test_project, totals }

with test_tabs

// Each measure is read every 100 m, out of step with the others, and the pattern repeats every 2
// km.
fn long_road(kilometers: Int) -> Project {
  length = kilometers * 1000
  var readings = List<Reading>()
  for step in 0..length / 100 {
    (from, phase) = (step * 100, step % 20)
    readings.push(reading(:gravel, from, from + 100, if phase < 4 { 30 } else { 80 + phase }))
    readings.push(reading(:ruts, from + 30, min(from + 130, length), phase * 7 % 60))
    readings.push(reading(:ditches, from + 60, min(from + 160, length), phase * 13 % 100))
  }

  Project { ..example_project(), road: Road { name: "Long road", length }, readings }
}

test "a 60 km road with 1,800 readings is planned, and planned again at a change" {
  set_time_limit(120s)

  // Each of the 30 jobs is 400 m × 0.12 m × 5.5 m × 1.25 = 330 m³.
  tab = open_project(long_road(60))
  expect totals(tab)[1..3] == ["12,000 m", "9,900 m³"]
  tab.click("Clause 1 is on")
  expect totals(tab)[1..3] == ["0 m", "0 m³"]
}

test "one unsurveyed meter in a long sound road still shows" {
  readings = [reading(:ditches, 0, 30_000, 0), reading(:ditches, 30_001, 60_000, 0)]
  tab = open_project(Project { ..long_road(60), readings })
  unknown = css(".jobs.drainage [data-tone=unknown]")
  expect tab.bounding_box(unknown).width >= 2.0
  expect tab.is_visible(css(".unknown-note", text: "Drainage unknown: 30+000 to 30+001"))
}

const many = 150

// Every 100 m has 20 m of thin gravel and 10 m whose gravel wasn't measured.
fn road_of_many_jobs() -> Project {
  length = many * 100
  var readings: List<Reading> = [reading(:ruts, 0, length, 0), reading(:ditches, 0, length, 0)]
  for from in 0..length by 100 {
    readings += [reading(:gravel, from, from + 20, 10), reading(:gravel, from + 20, from + 90, 100)]
  }

  Project { ..test_project(), road: Road { name: "Busy road", length }, readings }
}

// The place that's `meters` into the road's `step`th 100 m.
fn place(step: Int, meters: Int) -> Text { "{step / 10}+{step % 10}{meters.zero_pad(2)}" }

test "a list too long to draw at once is whole on paper, with its unknown stretches" {
  set_time_limit(120s)

  tab = open_project(road_of_many_jobs())
  expect 0 < table_rows(tab, ".work-list").size < many
  tab.click(role(:tab, "Readings"))
  choose_from_menu(tab, "Print the plan")
  tab.set_printing(true)

  // Each job is 20 m × 0.14 m × 5.5 m × 1.25 = 19.25 m³.
  expect table_rows(tab, ".work-list") == List.filled_by(
    many,
    i => "S{i + 1}|New gravel|{place(i, 0)}|{place(i, 20)}|20 m|20 m³|3||{i + 1}||",
  )

  unknown = List.filled_by(many, i => "{place(i, 90)} to {place(i + 1, 0)}")
  expect tab.texts(css(".unknown-note")) == ["Surface unknown: {unknown.join(", ")}"]

  // Paper can't scroll, so the rows have to lie within each box that could cut them off.
  rows = tab.bounding_box(css(".work-list tbody"))
  for box in tab.bounding_boxes(css(":has(.work-list), .work-list")) {
    expect rows.y + rows.height <= box.y + box.height
  }
}

test "a list too long to draw at once is whole in its download" {
  tab = open_project(road_of_many_jobs())
  rows = download_work_list(tab)
  expect rows.map(row => row[..4].join("|"))
    == List.filled_by(many, i => "S{i + 1}|New gravel|{i * 100}|{i * 100 + 20}")
      + List.filled_by(many, i => "|Surface unknown|{i * 100 + 90}|{i * 100 + 100}")
}
