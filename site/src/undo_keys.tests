// The keys for Undo and Redo, in fields and in dialogs.
import test_tabs { BrowserTab, css, open_tab, role }
import ./test_road { money }

with test_tabs

const first_amount = "Clause 1 test 1 amount"

// The browser keeps its own history of what's typed, key by key.
fn type_keys(tab: BrowserTab, field: Str, text: Str) {
  tab.press_in(field, "ctrl+a")
  for key in text.chars { tab.press("{key}") }
}

fn undo_in_road_dialog(tab: BrowserTab) {
  tab.click("Road and gravel")
  tab.press("ctrl+z")
  tab.click("Cancel")
}

test "Ctrl+Z in a dialog and Ctrl+Y after it leave a typed gap alone" {
  set_time_limit(120s)

  tab = open_tab("/")
  type_keys(tab, "Clause 7 gap", "150")
  if each("road", "reading") == "road" {
    undo_in_road_dialog(tab)
  } else {
    tab.click(role(:tab, "Readings"))
    tab.click("Add a reading")
    type_keys(tab, "From", "20")
    for _ in 0..5 { tab.press("ctrl+z") }
    tab.click("Close")
  }

  tab.press("ctrl+y")
  expect tab.value("Clause 7 gap") == "150" and money(tab)[0] == "KSh 2,888,500"
  tab.reload()
  expect tab.value("Clause 7 gap") == "150" and money(tab)[0] == "KSh 2,888,500"
}

test "a clause's number follows Undo after Ctrl+Z in a dialog" {
  tab = open_tab("/")
  type_keys(tab, first_amount, "70")
  expect money(tab)[0] == "KSh 3,113,000"
  undo_in_road_dialog(tab)
  tab.click("Undo")
  expect tab.value(first_amount) == "50" and money(tab)[0] == "KSh 2,888,500"
}

test "the budget follows Undo after Ctrl+Z in a dialog" {
  tab = open_tab("/")
  tab.click(role(:tab, "Budget"))
  type_keys(tab, "Budget to spend", "3000000")
  undo_in_road_dialog(tab)
  tab.click("Undo")
  expect tab.value("Budget to spend") == "1,800,000" and money(tab)[3] == "KSh 214,000"
}

test "in a number's field, the keys are the page's Undo and Redo" {
  set_time_limit(120s)

  tab = open_tab("/")
  type_keys(tab, first_amount, "70")
  tab.click(role(:tab, "Readings"))
  delete = "Delete gravel depth from 0+000 to 0+450"
  tab.click(delete)
  expect not tab.is_visible(delete)
  tab.click("Clause 9 gap")
  tab.press("ctrl+z")
  expect tab.is_visible(delete)
  expect tab.value(first_amount) == "70" and money(tab)[0] == "KSh 3,113,000"
  tab.press("ctrl+z")
  expect tab.value(first_amount) == "50" and money(tab)[0] == "KSh 2,888,500"
  tab.press(each("ctrl+y", "ctrl+shift+z"))
  expect tab.value(first_amount) == "70" and money(tab)[0] == "KSh 3,113,000"
}
