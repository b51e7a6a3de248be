import test_tabs { css, open_blank_tab, open_tab, role }
import ./page_steps { choose_from_menu }
import ./rules/fixtures { reading }
import ./rules/prices { Prices, Rate }
import ./rules/project { Project, Road }
import ./rules/treatment { Treatment }
import ./test_road { drawn, open_project, open_test_road, test_project, totals }

with test_tabs

test "on a phone, every tab fits, and the clauses are one of them" {
  tab = open_test_road()
  tab.resize(360, 740)
  for title in ["Work list", "Budget", "Readings", "Still to survey", "Clauses"] {
    tab.click(role(:tab, title))
    expect not tab.overflows_horizontally(css("html"))
  }

  tab.click("Clause 6 is on")
  expect totals(tab)[1] == "260 m"

  // The clauses move to their own column when there's room, and the work list takes their place.
  tab.resize(1280, 800)
  expect tab.count(css(".clause")) == 8 and tab.is_visible(css(".work-list"))
}

test "the work list's notes aren't cut off on a tablet or a small laptop" {
  tab = open_test_road()
  for width in [700, 820, 834, 1240] {
    tab.resize(width, 900)
    list = tab.bounding_box(css(".work-list"))
    expect tab.bounding_boxes(css(".work-list .warning"))
      .all(note => note.x + note.width <= list.x + list.width)
    expect not tab.overflows_horizontally(css(".work-list"))
  }
}

test "the work list fits with its largest figures, on a laptop, a phone and paper" {
  set_time_limit(120s)

  (width, is_printing) = each((1280, false), (1240, false), (850, false), (360, false), (965, true))
  tab = open_project(Project {
    ..test_project(),
    road: Road { name: "Dear road", length: 200_000 },
    readings: [
      reading(:gravel, 0, 190_000, 0), reading(:gravel, 199_000, 199_100, 0),
      reading(:ditches, 100_000, 200_000, 100),
    ],
    prices: Prices { rates: Map.of(Treatment.all, work => (work, Rate(100_000))), gravel: 100_000 },
    budget: 2_000_000_000,
  })

  tab.resize(width, 3000)
  tab.set_printing(is_printing)
  expect tab.is_visible("Waiting for drainage") and tab.is_visible("38,593,800,000")
  for part in ["html", ".work-list"] { expect not tab.overflows_horizontally(css(part)) }
  for row in 1..=3 {
    for column in 1..=11 {
      cell = ".work-list tbody tr:nth-child({row} of :not([aria-hidden])) > :nth-child({column})"
      expect not tab.is_visible(css(cell)) or not tab.overflows_horizontally(css(cell))
    }
  }
}

test "a finger leaves the cursor where it lifts, unless the browser takes over to scroll" {
  tab = open_blank_tab()
  tab.add_touch_screen()
  tab.visit("/")
  road = "Place on the road"
  meter = tab.bounding_box(road).width / 8400.0
  tab.finger_down(road, 3000.0 * meter, 50.0)
  tab.finger_move(road, 4700.0 * meter, 50.0)
  tab.finger_up()
  expect tab.texts(css(".outcome h3"))[0] == "Surface: Unknown"

  tab.finger_down(road, 3000.0 * meter, 50.0)
  tab.finger_move(road, 1200.0 * meter, 50.0)
  tab.cancel_touch()
  expect tab.texts(css(".outcome h3"))[0] == "Surface: Unknown"
}

test "a printout has the whole road and the work list, and no controls" {
  tab = open_test_road()
  tab.click("Zoom in")
  tab.click(role(:tab, "Readings"))
  choose_from_menu(tab, "Print the plan")
  expect tab.is_visible("Undo") and tab.is_visible("Clause 1 treatment")
  tab.set_printing(true)
  expect tab.is_visible(css(".work-list")) and tab.is_visible(css(".tick span", text: "1+000"))
  expect not tab.is_visible("Undo") and not tab.is_visible("Clause 1 treatment")
}

test "the example prints as two strips that cover it, however the screen is zoomed" {
  tab = open_tab("/")
  tab.click("Zoom in")
  tab.set_printing(true)
  expect tab.texts(css(".printed-strip figcaption")) == ["0+000 to 4+200", "4+200 to 8+400"]
  expect tab.texts(css(".printed-strip .jobs b")).join(" ")
    == "S1 S2 S3 S4 S5 S6 S7 D1 D2 D3 S7 S8 S9 S10 S11 S12 D4 D5 D6"
  expect drawn(tab, ".printed-strip:last-child .jobs.drainage").last() == "unknown 929-1000"
  expect not tab.is_visible(css(".diagram > .lanes"))

  tab.set_printing(false)
  expect tab.is_visible(css(".diagram > .lanes")) and tab.count(css(".printed-strip")) == 0
}
