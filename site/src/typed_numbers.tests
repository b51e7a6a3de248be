// The ways that a number may be written, in the clauses and in the gravel's settings.
import json
import test_tabs { BrowserTab, css, open_blank_tab, open_tab, role }
import ./page_steps { enter, fill_in_new_road }
import ./rules/project { Project }
import ./test_road { money, open_test_road, table_rows, totals }

with test_tabs

const folding = "Fold in jobs shorter than"

test "the folding figure and a clause's number take commas, unless they're misplaced" {
  set_time_limit(120s)

  tab = open_tab("/")
  enter(tab, folding, "1,000")
  expect tab.texts(css(".folding p")) == ["Folds in 1,850 m."] and money(tab)[0] == "KSh 4,086,000"
  expect table_rows(tab, ".work-list").size == 12
  enter(tab, folding, "0")
  enter(tab, "Clause 7 gap", "2,000")
  expect totals(tab)[1] == "3,300 m" and money(tab)[0] == "KSh 4,358,000"

  for (field, text) in [(folding, "1,00"), (folding, "1,001"), ("Clause 7 gap", "1,00")] {
    enter(tab, field, text)
    expect tab.value(folding) == "0" and tab.value("Clause 7 gap") == "2000"
  }

  expect tab.is_visible("Clause 7 gap has to be a whole number, from 0 to 200,000.")
}

const width_refusal = "The width has to be from 2 to 15 m, with one decimal at most."
const load_refusal = "The tipper load has to be a whole number from 1 to 30 m³."

test "a width and a load may have spare zeros" {
  tab = open_tab("/")
  for (width, haul, cost) in [
    ("5.50", "1,301 m³", "2,888,500"), ("6.00", "1,420 m³", "3,067,000"),
  ] {
    tab.click("Road and gravel")
    tab.type("Width (m)", width)
    tab.type("Tipper load (m³)", "7.0")
    tab.click("Save")
    expect tab.count(css("dialog")) == 0
    expect totals(tab)[2] == haul and money(tab)[0] == "KSh {cost}"
  }
}

test "a width or a load that's refused is told what's allowed" {
  set_time_limit(120s)

  tab = open_tab("/")
  for (field, text, refusal) in [
    ("Width (m)", "5.25", width_refusal),
    ("Width (m)", "20", width_refusal),
    ("Tipper load (m³)", "7.5", load_refusal),
    ("Tipper load (m³)", "31", load_refusal),
  ] {
    tab.click("Road and gravel")
    tab.type(field, text)
    tab.click("Save")
    expect tab.texts(css("dialog .alert")) == [refusal]
    tab.click("Cancel")
    expect tab.is_disabled("Undo")
  }
}

test "each kind of number in the clauses takes commas just as the Budget tab does" {
  set_time_limit(120s)

  (field, limit) = each(
    ("Clause 1 test 1 amount", 500),
    ("Clause 6 gap", 200_000),
    ("Clause 7 minimum", 200_000),
    (folding, 1000),
  )

  tab = open_test_road()
  tab.click(role(:tab, "Budget"))
  for number in [499, 1000, 200_000, 200_001] {
    digits = "{number}"
    for place in 0..=digits.size {
      for it in ["Budget to spend", field] {
        if tab.value(it) != "7" { enter(tab, it, "7") }
        enter(tab, it, "{digits[..place]},{digits[place..]}")
      }

      is_taken = tab.value("Budget to spend") != "7" and number <= limit
      expect tab.value(field) == if is_taken { digits } else { "7" }
    }
  }
}

// The limits and the smallest step are in hundredths.
table Setting | label: Str                 | low: Int | high: Int | step: Int | allowed: Str {
  width       | "Width (m)"                | 200      | 1500      | 10        | "2 to 15 m, with one decimal at most."
  depth       | "Full gravel depth (mm)"   | 5000     | 30_000    | 100       | "a whole number from 50 to 300 mm."
  layer       | "Thinnest layer (mm)"      | 1000     | 20_000    | 100       | "a whole number from 10 to 200 mm."
  extra       | "Extra for compaction (%)" | 0        | 10_000    | 100       | "a whole number from 0 to 100%."
  load        | "Tipper load (m³)"         | 100      | 3000      | 100       | "a whole number from 1 to 30 m³."
}

type Hundredths = Decimal(2)

fn saved_hundredths(tab: BrowserTab) -> List<Int> {
  it = json.decode<Project>(tab.stored(:unsent, "gravel-road") else "").gravelling
  [
    it.width.units * 10,
    it.full_depth * 100,
    it.thinnest_layer * 100,
    it.allowance * 100,
    it.tipper * 100,
  ]
}

// Returns the label of the button that saves.
fn open_road_dialog(tab: BrowserTab, is_new: Bool) -> Text {
  if not is_new {
    tab.click("Road and gravel")
    return "Save"
  }

  fill_in_new_road(tab)
  "Start the road"
}

test "in both dialogs, each gravel setting is saved exactly or else told its limits" {
  set_time_limit(120s)

  is_new = each(false, true)
  tab = open_test_road()
  var expected = saved_hundredths(tab)
  for it in Setting.all {
    for (good, zeros, wrong) in [
      (it.low, "", ["{Hundredths.units(it.low - it.step)}", ""]),
      (it.high, "0", ["{Hundredths.units(it.high + it.step)}", "many"]),
      (
        it.low + it.step,
        "0".repeat(20),
        ["{Hundredths.units(it.low + it.step / 2)}", "{Hundredths.units(it.low)}0001"],
      ),
    ] {
      save = open_road_dialog(tab, is_new)
      for text in wrong {
        tab.type(it.label, text)
        tab.click(save)
        expect tab.texts(css("dialog .alert")).join("").ends_with(it.allowed)
        expect saved_hundredths(tab) == expected
      }

      tab.type(it.label, " {Hundredths.units(good)}{zeros} ")
      tab.click(save)
      expected[Int(it)] = good
      expect tab.count(css("dialog")) == 0 and saved_hundredths(tab) == expected
    }
  }
}

test "a width may have the decimal mark of the browser's language" {
  (language, is_taken) = each(("fr", true), ("en", false))
  tab = open_blank_tab()
  tab.set_language(language)
  tab.visit("/")
  tab.click("Road and gravel")
  tab.type("Width (m)", "6,0")
  tab.click("Save")
  expect totals(tab)[2] == if is_taken { "1,420 m³" } else { "1,301 m³" }
  expect tab.is_visible(width_refusal) != is_taken
}
