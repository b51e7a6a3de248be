// A road for page tests that's small enough to plan by hand, and ways to read the page back.
//
//   Surface   100-400 new gravel, of which 200-240 is bridged
//             470-570 light grading, lengthened from 500-540
//             700-780 heavy grading
//             850-950 light grading, lengthened from 900-950, where the gravel wasn't measured
//             950-1000 unknown
//   Drainage  150-300 recutting
//             300-800 cleaning, lengthened from 600-650 and still short
//             800-1000 unknown
import json
import test_tabs { BrowserTab, css, open_tab }
import ./rules/fixtures { bridge, choose, minimum, reading }
import ./rules/gravel { Gravelling }
import ./rules/project { Landmark, Project, Road }

pub fn test_project() -> Project {
  Project {
    road: Road {
      name: "Test road",
      length: 1000,
      landmarks: [Landmark { at: 600, name: "Market" }],
    },
    gravelling: Gravelling {},
    readings: [
      reading(:gravel, 0, 900, 100),
      reading(:gravel, 100, 200, 30),
      reading(:gravel, 240, 400, 45),
      reading(:ruts, 0, 950, 10),
      reading(:ruts, 500, 540, 40, day: 9),
      reading(:ruts, 700, 780, 60),
      reading(:ruts, 900, 950, 30),
      reading(:ditches, 0, 800, 10),
      reading(:ditches, 150, 300, 80),
      reading(:ditches, 600, 650, 40),
    ],
    clauses: [
      choose(:new_gravel, :gravel, :under, 50),
      choose(:heavy_grading, :ruts, :at_least, 50),
      choose(:light_grading, :ruts, :at_least, 25),
      choose(:ditch_recutting, :ditches, :at_least, 75),
      choose(:ditch_cleaning, :ditches, :at_least, 30),
      bridge(:new_gravel, 50),
      minimum(:light_grading, 100),
      minimum(:ditch_cleaning, 600),
    ],
  }
}

// Each layer is unknown at both ends and in the middle. The surface also has a hole of one meter.
pub fn patchy_project() -> Project {
  readings = [
    reading(:gravel, 50, 400, 100),
    reading(:gravel, 500, 700, 100),
    reading(:gravel, 701, 900, 100),
    reading(:ruts, 0, 1000, 10),
    reading(:ruts, 200, 300, 60),
    reading(:ditches, 100, 300, 10),
    reading(:ditches, 600, 800, 10),
  ]

  Project { ..test_project(), readings }
}

pub fn open_project(project: Project) -> BrowserTab {
  tab = open_tab("/")
  tab.store(:unsent, "gravel-road", json.encode(project))
  tab
}

pub fn open_test_road() -> BrowserTab { open_project(test_project()) }

// Grading, new gravel, gravel to haul, drainage and what's still to survey.
pub fn totals(tab: BrowserTab) -> List<Text> { tab.texts(css(".totals .figure")) }

// The whole plan's cost, the money funded, waiting and left, and the gravel that's funded.
pub fn money(tab: BrowserTab) -> List<Text> { tab.texts(css(".money .figure")) }

// Reads back the blocks of a lane that have a class, with their edges in thousandths of its width.
// Those are meters when all of the test road shows.
pub fn drawn(tab: BrowserTab, lane: Str, class: Str = "mark") -> List<Text> {
  var blocks = List<Text>()
  for position in 1..=tab.count(css("{lane} .track > div")) {
    block = css("{lane} .track > div.{class}:nth-of-type({position})")
    if tab.count(block) == 0 { continue }
    (left, width) = (style(tab, block, "left"), style(tab, block, "width"))
    tone = tab.attribute(block, "data-tone") else ""
    blocks.push("{tone} {left}-{left + width}".trim())
  }

  blocks
}

// Reads a percentage from an element's style, in thousandths.
pub fn style(tab: BrowserTab, target: Str, property: Str) -> Int {
  styles = tab.attribute(target, "style") else panic("it has no style")
  rest = styles.cut_text("{property}: ").1 else panic("its style doesn't set that")
  percent = rest.cut('%').0.to_float() else panic("that isn't a percentage")
  (percent * 10.0).round().to_int() else panic("that's too large")
}

// Reads back a table, with bars between the cells of each row.
pub fn table_rows(tab: BrowserTab, table: Str) -> List<Text> {
  width = tab.count(css("{table} thead th"))
  tab.texts(css("{table} tbody tr:not([aria-hidden]) > *"))
    .chunks(width)
    .map(cells => cells.join("|"))
}

// Moves the mouse along the diagram while all of the road shows.
pub fn point_at_meter(tab: BrowserTab, meter: Int, road_length: Int = 1000) {
  width = tab.bounding_box("Place on the road").width
  tab.point_at("Place on the road", F64(meter) * width / F64(road_length), 200.0)
}
