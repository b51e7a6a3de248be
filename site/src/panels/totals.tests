import test_tabs { css, open_tab }
import ../rules/example { example_project }
import ../test_road { money, open_project, open_test_road }

with test_tabs

test "the example's totals say what its budget buys, and its printout what they rest on" {
  tab = open_tab("/")
  expect tab.texts(css(".money > div > *")).chunks(3).map(it => it.join("|")) == [
    "Whole plan|KSh 2,888,500|18 jobs",
    "Funded|KSh 1,586,000|16 jobs",
    "Waiting|KSh 1,302,500|2 jobs",
    "Left|KSh 214,000|of KSh 1,800,000",
    "Gravel funded|566 m³|81 tipper loads",
  ]

  tab.set_printing(true)
  expect tab.texts(css(".price-basis")) == [
    "Rates per meter: light grading KSh 40, heavy grading KSh 120, new gravel KSh 200, ditch cleaning KSh 60, ditch recutting KSh 250. Gravel per loose m³: KSh 1,500. Budget: KSh 1,800,000.",
  ]
}

test "each total that leaves out unpriced jobs says how many" {
  var project = example_project()
  project.prices.gravel = none
  expect open_project(project).texts(css(".money .muted"))[..3]
    == ["15 jobs, and 3 jobs not priced", "15 jobs", "0 jobs, and 3 jobs not priced"]
}

test "blank figures give just the whole plan's total, and aren't printed as zeros" {
  tab = open_test_road()
  expect money(tab) == ["KSh 0"] and tab.is_visible("6 jobs not priced")
  tab.set_printing(true)
  expect tab.has_text(
    css(".price-basis"),
    "recutting not given. Gravel per loose m³: not given. Budget: not given.",
  )
}
