import test_tabs { BrowserTab, css }
import ../test_road { drawn, open_test_road, style }

with test_tabs

fn showing(tab: BrowserTab) -> Text { tab.texts(css(".zoom .lane-name"))[0] }

test "zooming in closes on the cursor, and stretches what's drawn" {
  tab = open_test_road()
  expect tab.is_disabled("Zoom out") and tab.is_disabled("Whole road")
  tab.click("Zoom in")
  expect showing(tab) == "0+250 to 0+750"
  expect drawn(tab, ".jobs.surface") == [
    "new_gravel 0-300",
    "sound 300-440",
    "light_grading 440-640",
    "sound 640-900",
    "heavy_grading 900-1000",
  ]
  tab.press_in("Place on the road", "right")
  tab.click("Zoom in")
  expect showing(tab) == "0+415 to 0+665"
  expect tab.texts(css(".tick")) == ["0+450", "0+500", "0+550", "0+600", "0+650"]
  expect style(tab, css(".tick:nth-child(2 of .tick)"), "left") == 340
  expect style(tab, css(".cursor"), "left") == 500
  tab.click("Zoom out")
  expect showing(tab) == "0+290 to 0+790"
  tab.click("Whole road")
  expect showing(tab) == "0+000 to 1+000"
}

test "the slider picks a part, which is never too narrow to draw" {
  tab = open_test_road()
  tab.type("Show from", "600")
  expect showing(tab) == "0+600 to 1+000"
  tab.type("Show from", "1000")
  expect showing(tab) == "0+950 to 1+000" and tab.is_disabled("Zoom in")
  expect drawn(tab, ".jobs.surface") == ["unknown 0-1000"]
}

test "a job's name in the work list shows it in the diagram" {
  tab = open_test_road()
  tab.click("Show S3 in the diagram")
  expect showing(tab) == "0+620 to 0+860"
  expect tab.texts(css(".outcome h3"))[0] == "S3: Heavy grading"
}

test "the diagram follows a cursor that the keys take out of sight" {
  tab = open_test_road()
  tab.type("Show to", "280")
  tab.press_in("Place on the road", "right")
  expect showing(tab) == "0+400 to 0+680" and tab.texts(css(".cursor")) == ["0+540"]
}

test "pointing finds the right place while zoomed in" {
  tab = open_test_road()
  tab.type("Show from", "600")
  width = tab.bounding_box("Place on the road").width
  tab.point_at("Place on the road", width * 0.35, 200.0)
  expect tab.texts(css(".outcome h3"))[0] == "S3: Heavy grading"
}
