import test_tabs { css, open_blank_tab, role }
import ./test_road { open_test_road, totals }

with test_tabs

test "on a phone, every tab fits, and the clauses are one of them" {
  tab = open_test_road()
  tab.resize(360, 740)
  for title in ["Work list", "Readings", "Still to survey", "Clauses"] {
    tab.click(role(:tab, title))
    expect not tab.overflows_horizontally(css("html"))
  }

  tab.click("Clause 6 is on")
  expect totals(tab)[1] == "260 m"

  // The clauses move to their own column when there's room, and the work list takes their place.
  tab.resize(1280, 800)
  expect tab.count(css(".clause")) == 8 and tab.is_visible(css(".work-list"))
}

test "the work list's notes aren't cut off on a tablet or a small laptop" {
  tab = open_test_road()
  for width in [700, 820, 834, 1240] {
    tab.resize(width, 900)
    list = tab.bounding_box(css(".work-list"))
    expect tab.bounding_boxes(css(".work-list .warning"))
      .all(note => note.x + note.width <= list.x + list.width)
    expect not tab.overflows_horizontally(css(".work-list"))
  }
}

test "a finger leaves the cursor where it lifts, unless the browser takes over to scroll" {
  tab = open_blank_tab()
  tab.add_touch_screen()
  tab.visit("/")
  road = "Place on the road"
  meter = tab.bounding_box(road).width / 8400.0
  tab.finger_down(road, 3000.0 * meter, 50.0)
  tab.finger_move(road, 4700.0 * meter, 50.0)
  tab.finger_up()
  expect tab.texts(css(".outcome h3"))[0] == "Surface: Unknown"

  tab.finger_down(road, 3000.0 * meter, 50.0)
  tab.finger_move(road, 1200.0 * meter, 50.0)
  tab.cancel_touch()
  expect tab.texts(css(".outcome h3"))[0] == "Surface: Unknown"
}

test "a printout has the whole road and the work list, and no controls" {
  tab = open_test_road()
  tab.click("Zoom in")
  tab.click(role(:tab, "Readings"))
  tab.click("Project")
  tab.click("Print the plan")
  expect tab.is_visible("Undo") and tab.is_visible("Clause 1 treatment")
  tab.set_printing(true)
  expect tab.is_visible(css(".work-list")) and tab.is_visible(css(".tick span", text: "1+000"))
  expect not tab.is_visible("Undo") and not tab.is_visible("Clause 1 treatment")
}
