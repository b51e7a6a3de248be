// The ways that a number may be written, in the clauses and in the gravel's settings.
import test_tabs { BrowserTab, css, open_tab }
import ./test_road { money, table_rows, totals }

with test_tabs

const folding = "Fold in jobs shorter than"

fn enter(tab: BrowserTab, field: Str, text: Str) {
  tab.type(field, text)
  tab.press("tab")
}

test "the folding figure and a clause's number take commas, unless they're misplaced" {
  set_time_limit(120s)

  tab = open_tab("/")
  enter(tab, folding, "1,000")
  expect tab.is_visible("Folds in 1,850 m.") and money(tab)[0] == "KSh 4,086,000"
  expect table_rows(tab, ".work-list").size == 12
  enter(tab, folding, "0")
  enter(tab, "Clause 7 gap", "2,000")
  expect totals(tab)[1] == "3,300 m" and money(tab)[0] == "KSh 4,358,000"

  for (field, text) in [(folding, "1,00"), (folding, "1,001"), ("Clause 7 gap", "1,00")] {
    enter(tab, field, text)
    expect tab.value(folding) == "0" and tab.value("Clause 7 gap") == "2000"
  }

  expect tab.is_visible("Clause 7 gap has to be a whole number, from 0 to 200,000.")
}

const width_refusal = "The width has to be from 2 to 15 m, with one decimal at most."
const load_refusal = "The tipper load has to be a whole number from 1 to 30 m³."

test "a width and a load may have spare zeros" {
  tab = open_tab("/")
  for (width, haul, cost) in [
    ("5.50", "1,301 m³", "2,888,500"), ("6.00", "1,420 m³", "3,067,000"),
  ] {
    tab.click("Road and gravel")
    tab.type("Width (m)", width)
    tab.type("Tipper load (m³)", "7.0")
    tab.click("Save")
    expect tab.count(css("dialog")) == 0
    expect totals(tab)[2] == haul and money(tab)[0] == "KSh {cost}"
  }
}

test "a width or a load that's refused is told what's allowed" {
  set_time_limit(120s)

  tab = open_tab("/")
  for (field, text, refusal) in [
    ("Width (m)", "5.25", width_refusal),
    ("Width (m)", "20", width_refusal),
    ("Tipper load (m³)", "7.5", load_refusal),
    ("Tipper load (m³)", "31", load_refusal),
  ] {
    tab.click("Road and gravel")
    tab.type(field, text)
    tab.click("Save")
    expect tab.texts(css("dialog .alert")) == [refusal]
    tab.click("Cancel")
    expect tab.is_disabled("Undo")
  }
}
