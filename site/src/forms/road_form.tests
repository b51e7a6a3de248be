import test_tabs { BrowserTab, css, open_tab }
import ../page_steps { fill_in_new_road, start_new_road }
import ../rules/project { Project }
import ../rules/span { Span }
import ../test_road { drawn, open_project, open_test_road, test_project, totals }

with test_tabs

const landmarks = "Landmarks, one on each line"

fn refusal(tab: BrowserTab, field: Str, text: Str) -> Text {
  tab.click("Road and gravel")
  tab.type(field, text)
  tab.click("Save")
  said = tab.texts(css("dialog .alert")).join("")
  tab.click("Cancel")
  said
}

test "a longer road is unknown past its old end, and all of it shows" {
  tab = open_test_road()
  tab.click("Zoom in")
  tab.click("Road and gravel")
  tab.type("Length", "2 km")
  tab.type(landmarks, "1+500 New school\n\n0+100 Bridge")
  tab.click("Save")
  expect drawn(tab, ".jobs.surface").last() == "unknown 475-1000"
  expect tab.texts(css(".landmark")) == ["Bridge", "New school"]
}

test "details that don't fit are refused, and change nothing" {
  tab = open_test_road()
  expect refusal(tab, "Name", " ") == "Give the road a name."
  expect refusal(tab, "Length", "12") == "That's only 12 m. For kilometers, write it as 12 km."
  expect refusal(tab, "Length", "949") == "The road can't end before its last reading, at 0+950."
  expect refusal(tab, landmarks, "1+001 Farm") == "“1+001 Farm” is past the end of the road."
  expect refusal(tab, landmarks, "2 km post")
    == "Write “2 km post” as a chainage and then a name, as in 5+400 Market."
  expect tab.is_disabled("Undo")
}

test "a new road keeps the clauses, and asks for readings" {
  tab = open_test_road()
  start_new_road(tab)
  expect tab.texts(css("h1")) == ["Ridge road"] and tab.count(css(".clause")) == 8
  expect drawn(tab, ".jobs.surface") == ["unknown 0-1000"]
  expect tab.is_visible("Add a reading")
  tab.click("Undo")
  expect tab.texts(css("h1")) == ["Test road"]
}

test "a new road can be 200 km long, and a longer one is told the limit" {
  tab = open_test_road()
  fill_in_new_road(tab)
  for (length, said) in [
    ("201 km", "A road can be at most 200 km long."),
    ("200+001", "A road can be at most 200 km long."),
    ("12,500", "Write the length as 2+350, 2350 or 2.35 km."),
    ("250000", "A road can be at most 200 km long."),
  ] {
    tab.type("Length", length)
    tab.click("Start the road")
    expect tab.texts(css("dialog [role=alert]")) == [said]
  }

  tab.type("Length", "200 km")
  tab.click("Start the road")
  expect tab.texts(css("h1")) == ["Ridge road"] and totals(tab)[4] == "200,000 m"
}

test "a form that was left open doesn't take back the width that another tab gave" {
  first = open_test_road()
  second = open_tab("/")
  first.click("Road and gravel")
  second.click("Road and gravel")
  second.type("Width (m)", "7")
  second.click("Save")
  expect totals(second)[2] == "279 m³"

  first.type("Name", "Ridge road")
  first.click("Save")
  expect totals(second)[2] == "279 m³"
}

test "a road can be shortened as far as a key stretch, but not into it" {
  key_stretches: List<Span> = [Span { from: 960, to: 980 }, Span { from: 0, to: 10 }]
  tab = open_project(Project { ..test_project(), key_stretches })
  said = "The road can't end before its last key stretch does, at 0+980."
  expect refusal(tab, "Length", "955") == said
  tab.click("Road and gravel")
  tab.type("Length", "980")
  tab.click("Save")
  expect tab.is_visible("of 980 m") and refusal(tab, "Length", "979") == said
}

test "a length in kilometers may have spare zeros, but no part of a meter" {
  tab = open_tab("/")
  expect refusal(tab, "Length", "8.4001 km") == "Write the length as 2+350, 2350 or 2.35 km."
  expect refusal(tab, "Length", "200.0004 km") == "A road can be at most 200 km long."
  tab.click("Road and gravel")
  tab.type("Length", "8.4000 km")
  tab.click("Save")
  expect tab.count(css("dialog")) == 0 and tab.is_visible("of 8,400 m")
}

test "several mistakes are named one at a time, from the top of the form" {
  tab = open_tab("/")
  tab.click("Road and gravel")
  mistakes = [
    ("Name", "", "Ridge road", "Give the road a name."),
    ("Length", "8 km", "9 km", "The road can't end before its last reading, at 8+400."),
    ("Width (m)", "20", "6", "The width has to be from 2 to 15 m, with one decimal at most."),
    ("Tipper load (m³)", "31", "30", "The tipper load has to be a whole number from 1 to 30 m³."),
  ]

  for (field, wrong, _, _) in mistakes { tab.type(field, wrong) }
  for (field, _, mended, said) in mistakes {
    tab.click("Save")
    expect tab.texts(css("dialog .alert")) == [said]
    tab.type(field, mended)
  }

  tab.click("Save")
  expect tab.count(css("dialog")) == 0 and tab.texts(css("h1")) == ["Ridge road"]
}
