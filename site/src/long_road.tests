import test_tabs { css }
import ./rules/example { example_project }
import ./rules/fixtures { reading }
import ./rules/project { Project, Road }
import ./rules/survey { Reading }
import ./test_road { open_project, totals }

with test_tabs

// Each measure is read every 100 m, out of step with the others, and the pattern repeats every 2
// km.
fn long_road(kilometers: Int) -> Project {
  length = kilometers * 1000
  var readings = List<Reading>()
  for step in 0..length / 100 {
    (from, phase) = (step * 100, step % 20)
    readings.push(reading(:gravel, from, from + 100, if phase < 4 { 30 } else { 80 + phase }))
    readings.push(reading(:ruts, from + 30, min(from + 130, length), phase * 7 % 60))
    readings.push(reading(:ditches, from + 60, min(from + 160, length), phase * 13 % 100))
  }

  Project { ..example_project(), road: Road { name: "Long road", length }, readings }
}

test "a 60 km road with 1,800 readings is planned, and planned again at a change" {
  set_time_limit(120s)

  // Each of the 30 jobs is 400 m × 0.12 m × 5.5 m × 1.25 = 330 m³.
  tab = open_project(long_road(60))
  expect totals(tab)[1..3] == ["12,000 m", "9,900 m³"]
  tab.click("Clause 1 is on")
  expect totals(tab)[1..3] == ["0 m", "0 m³"]
}

test "one unsurveyed meter in a long sound road still shows" {
  readings = [reading(:ditches, 0, 30_000, 0), reading(:ditches, 30_001, 60_000, 0)]
  tab = open_project(Project { ..long_road(60), readings })
  unknown = css(".jobs.drainage [data-tone=unknown]")
  expect tab.bounding_box(unknown).width >= 2.0
  expect tab.is_visible(css(".unknown-note", text: "Drainage unknown: 30+000 to 30+001"))
}
