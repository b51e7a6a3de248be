import test_tabs { BrowserTab, css, open_tab }
import ../page_steps { add_key_stretch }
import ../test_road { money }

with test_tabs

fn listed(tab: BrowserTab) -> List<Text> { tab.texts(css(".key-stretches li > span")) }

test "key stretches may overlap, but not run off the road" {
  set_time_limit(120s)

  tab = open_tab("/")
  for to in ["8+401", "250 km"] {
    add_key_stretch(tab, "8+000", to)
    expect tab.texts(css("dialog .alert")) == ["The road ends at 8+400."]
    tab.click("Cancel")
  }

  for from in ["8+000", "7 km", "8000"] { add_key_stretch(tab, from, "8+400") }
  expect listed(tab) == ["7+000 to 8+400", "8+000 to 8+400"]
}

test "an end that's part of a meter past any road is told where this one ends" {
  tab = open_tab("/")
  add_key_stretch(tab, "100", "200.0004 km")
  expect tab.texts(css("dialog .alert")) == ["The road ends at 8+400."]
}

test "a stretch that's corrected to match another is kept once, and one Undo brings back both" {
  set_time_limit(120s)

  tab = open_tab("/")
  add_key_stretch(tab, "3+300", "3+400")
  add_key_stretch(tab, "0+900", "1+000")
  expect money(tab)[3] == "KSh 500"

  tab.click("Correct key stretch from 0+900 to 1+000")
  tab.type("From", "3+300")
  tab.type("To", "3+400")
  tab.click("Save")
  expect listed(tab) == ["3+300 to 3+400"] and money(tab)[3] == "KSh 849,000"
  tab.click("Undo")
  expect listed(tab) == ["0+900 to 1+000", "3+300 to 3+400"] and money(tab)[3] == "KSh 500"
}
