import test_tabs { BrowserTab, css }
import ../rules/clauses { Clause, Test }
import ../rules/prices { Budget }
import ../rules/project { Project }
import ../test_road { open_project, open_test_road, point_at_meter, test_project }

with test_tabs

fn outcomes(tab: BrowserTab) -> List<Text> { tab.texts(css(".outcome > *")) }

fn place(tab: BrowserTab) -> List<Text> { tab.texts(css(".cursor")) }

test "pointing at a place shows its readings, and the clause that chose its work" {
  tab = open_test_road()
  point_at_meter(tab, 520)
  expect tab.texts(css(".findings dd"))
    == ["100 mm Nov 1, 2026", "40 mm Nov 9, 2026, overrules 1", "10% Nov 1, 2026"]
  expect outcomes(tab) == [
    "S2: Light grading",
    "Clause 3 asks for it.",
    "D2: Ditch cleaning",
    "This lengthens a short job. By itself it is sound.",
  ]
}

test "new gravel says how thick to lay it" {
  tab = open_test_road()
  point_at_meter(tab, 120)
  expect outcomes(tab) == [
    "S1: New gravel",
    "Clause 1 asks for it. Lay 120 mm.",
    "Drainage: Sound",
    "No clause asks for work.",
  ]
  point_at_meter(tab, 220)
  expect outcomes(tab)[1] == "This bridges a gap. By itself it is sound. Lay 75 mm."
}

test "a place with missing readings says which they are" {
  tab = open_test_road()
  point_at_meter(tab, 925)
  expect outcomes(tab)[1] == "Clause 3 asks for it. Nobody has measured the gravel depth here."
  point_at_meter(tab, 975)
  expect tab.texts(css(".findings dd")).all(text => text == "Not surveyed")
  expect outcomes(tab) == [
    "Surface: Unknown",
    "Nobody has measured the gravel depth or rut depth here.",
    "Drainage: Unknown",
    "Nobody has measured the ditch blockage here.",
  ]
}

test "a surface that waits on the ditches says so" {
  blocked = Test { measure: :ditches, comparison: :at_least, amount: 70 }
  clause = Clause { treatment: :heavy_grading, effect: :choose([blocked]) }
  tab = open_project(Project { ..test_project(), clauses: [clause] })
  point_at_meter(tab, 850)
  expect outcomes(tab)[..2] == ["Surface: Unknown", "Nobody has measured the ditch blockage here."]
}

test "the cursor goes back to where it was clicked" {
  tab = open_test_road()
  point_at_meter(tab, 740)
  tab.pointer_down()
  tab.pointer_up()
  point_at_meter(tab, 50)
  expect outcomes(tab)[0] == "Surface: Sound"
  tab.hover(css("h1"))
  expect outcomes(tab)[0] == "S3: Heavy grading"
}

test "the arrow keys step from one piece to the next, and stop at the ends" {
  tab = open_test_road()
  expect place(tab) == ["0+500"]
  tab.press_in("Place on the road", "right")
  expect place(tab) == ["0+540"]
  for _ in 0..12 { tab.press("left") }
  expect place(tab) == ["0+000"]
}

fn costs_at_the_second_job(budget: Budget?) -> List<Text> {
  var project = Project { ..test_project(), budget }
  project.prices.rates[:light_grading] = 40
  tab = open_project(project)
  point_at_meter(tab, 520)
  tab.texts(css(".outcome .cost"))
}

test "a place's jobs have their costs, and with a budget their statuses" {
  set_time_limit(120s)

  expect costs_at_the_second_job(4000) == ["Costs KSh 4,000. Funded.", "Not priced."]
  expect costs_at_the_second_job(3999) == ["Costs KSh 4,000. Waiting.", "Not priced."]
  expect costs_at_the_second_job(none) == ["Costs KSh 4,000."]
}
