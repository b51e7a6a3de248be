// The gravel's settings, in the dialogs that describe a road and start a new one.
import json
import test_tabs { BrowserTab, css, open_blank_tab, open_tab }
import ../page_steps { fill_in_new_road }
import ../rules/project { Project }
import ../test_road { money, open_test_road, totals }

with test_tabs

test "each of the gravel's settings goes into its quantity" {
  tab = open_test_road()
  tab.click("Road and gravel")
  tab.type("Width (m)", "6")
  tab.type("Full gravel depth (mm)", "120")
  tab.type("Thinnest layer (mm)", "80")
  tab.type("Extra for compaction (%)", "30")
  tab.type("Tipper load (m³)", "10")
  tab.click("Save")

  // (100 × 0.09 + 200 × 0.08) m² × 6 m × 1.3 = 195 m³.
  expect totals(tab)[2] == "195 m³" and tab.is_visible("20 tipper loads")
  expect tab.texts(css(".toolbar p")) == [
    "Gravel tops the road up to 120 mm, 6.0 m wide, in a layer of at least 80 mm. Quantities are loose, with 30% for compaction, in loads of 10 m³.",
  ]
}

const width_refusal = "The width has to be from 2 to 15 m, with one decimal at most."
const load_refusal = "The tipper load has to be a whole number from 1 to 30 m³."

test "a width and a load may have spare zeros" {
  tab = open_tab("/")
  for (width, haul, cost) in [
    ("5.50", "1,301 m³", "2,888,500"), ("6.00", "1,420 m³", "3,067,000"),
  ] {
    tab.click("Road and gravel")
    tab.type("Width (m)", width)
    tab.type("Tipper load (m³)", "7.0")
    tab.click("Save")
    expect tab.count(css("dialog")) == 0
    expect totals(tab)[2] == haul and money(tab)[0] == "KSh {cost}"
  }
}

test "a width or a load that's refused is told what's allowed" {
  set_time_limit(120s)

  tab = open_tab("/")
  for (field, text, refusal) in [
    ("Width (m)", "5.25", width_refusal),
    ("Width (m)", "20", width_refusal),
    ("Tipper load (m³)", "7.5", load_refusal),
    ("Tipper load (m³)", "31", load_refusal),
  ] {
    tab.click("Road and gravel")
    tab.type(field, text)
    tab.click("Save")
    expect tab.texts(css("dialog .alert")) == [refusal]
    tab.click("Cancel")
    expect tab.is_disabled("Undo")
  }
}

// The limits and the smallest step are in hundredths.
table Setting | label: Str                 | low: Int | high: Int | step: Int | allowed: Str {
  width       | "Width (m)"                | 200      | 1500      | 10        | "2 to 15 m, with one decimal at most."
  depth       | "Full gravel depth (mm)"   | 5000     | 30_000    | 100       | "a whole number from 50 to 300 mm."
  layer       | "Thinnest layer (mm)"      | 1000     | 20_000    | 100       | "a whole number from 10 to 200 mm."
  extra       | "Extra for compaction (%)" | 0        | 10_000    | 100       | "a whole number from 0 to 100%."
  load        | "Tipper load (m³)"         | 100      | 3000      | 100       | "a whole number from 1 to 30 m³."
}

type Hundredths = Decimal(2)

fn saved_hundredths(tab: BrowserTab) -> List<Int> {
  it = json.decode<Project>(tab.stored(:unsent, "gravel-road") else "").gravelling
  [
    it.width.units * 10,
    it.full_depth * 100,
    it.thinnest_layer * 100,
    it.allowance * 100,
    it.tipper * 100,
  ]
}

// Returns the label of the button that saves.
fn open_road_dialog(tab: BrowserTab, is_new: Bool) -> Text {
  if not is_new {
    tab.click("Road and gravel")
    return "Save"
  }

  fill_in_new_road(tab)
  "Start the road"
}

test "in both dialogs, each gravel setting is saved exactly or else told its limits" {
  set_time_limit(120s)

  is_new = each(false, true)
  tab = open_test_road()
  var expected = saved_hundredths(tab)
  for it in Setting.all {
    for (good, zeros, wrong) in [
      (it.low, "", ["{Hundredths.units(it.low - it.step)}", ""]),
      (it.high, "0", ["{Hundredths.units(it.high + it.step)}", "many"]),
      (
        it.low + it.step,
        "0".repeat(20),
        ["{Hundredths.units(it.low + it.step / 2)}", "{Hundredths.units(it.low)}0001"],
      ),
    ] {
      save = open_road_dialog(tab, is_new)
      for text in wrong {
        tab.type(it.label, text)
        tab.click(save)
        expect tab.texts(css("dialog .alert")).join("").ends_with(it.allowed)
        expect saved_hundredths(tab) == expected
      }

      tab.type(it.label, " {Hundredths.units(good)}{zeros} ")
      tab.click(save)
      expected[Int(it)] = good
      expect tab.count(css("dialog")) == 0 and saved_hundredths(tab) == expected
    }
  }
}

test "a width may have the decimal mark of the browser's language" {
  (language, is_taken) = each(("fr", true), ("en", false))
  tab = open_blank_tab()
  tab.set_language(language)
  tab.visit("/")
  tab.click("Road and gravel")
  tab.type("Width (m)", "6,0")
  tab.click("Save")
  expect totals(tab)[2] == if is_taken { "1,420 m³" } else { "1,301 m³" }
  expect tab.is_visible(width_refusal) != is_taken
}
