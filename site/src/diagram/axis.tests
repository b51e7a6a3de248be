import test_tabs { BrowserTab, css, open_tab }
import ../page_steps { choose_from_menu }

with test_tabs

fn add_landmarks(tab: BrowserTab, lines: Str) {
  field = "Landmarks, one on each line"
  tab.click("Road and gravel")
  tab.type(field, "{tab.value(field)}\n{lines}")
  tab.click("Save")
}

// A landmark's box has both its mark and its name.
fn expect_apart(tab: BrowserTab, strip: Str, count: Int) {
  boxes = tab.bounding_boxes(css("{strip} .landmark"))
  expect boxes.size == count
  for i in 1..count {
    expect boxes[i - 1].x + boxes[i - 1].width <= boxes[i].x + 0.1
  }
}

test "landmarks near a strip's end don't hide those before them, on the screen or on paper" {
  set_time_limit(120s)

  tab = open_tab("/")
  tab.resize(1440, 900)
  add_landmarks(tab, "8+400 Kalembwa market")
  expect_apart(tab, ".diagram > .lanes", 6)
  add_landmarks(tab, "8+100 Church\n4+150 Culvert")
  expect_apart(tab, ".diagram > .lanes", 8)

  choose_from_menu(tab, "Print the plan")
  tab.set_printing(true)
  expect_apart(tab, ".printed-strip:first-of-type", 4)
  expect_apart(tab, ".printed-strip:last-of-type", 4)
}
