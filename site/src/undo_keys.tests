// The keys for Undo and Redo, in fields and in dialogs.
import json
import random
import test_tabs { BrowserTab, open_tab, role }
import ./rules/fixtures { bridge, choose, minimum }
import ./rules/project { Project }
import ./test_road { money, open_test_road, test_project }

with test_tabs

const first_amount = "Clause 1 test 1 amount"

// The browser keeps its own history of what's typed, key by key.
fn type_keys(tab: BrowserTab, field: Str, text: Str) {
  tab.press_in(field, "ctrl+a")
  for key in text.chars { tab.press("{key}") }
}

fn undo_in_road_dialog(tab: BrowserTab) {
  tab.click("Road and gravel")
  tab.press("ctrl+z")
  tab.click("Cancel")
}

test "Ctrl+Z in a dialog and Ctrl+Y after it leave a typed gap alone" {
  set_time_limit(120s)

  tab = open_tab("/")
  type_keys(tab, "Clause 7 gap", "150")
  if each("road", "reading") == "road" {
    undo_in_road_dialog(tab)
  } else {
    tab.click(role(:tab, "Readings"))
    tab.click("Add a reading")
    type_keys(tab, "From", "20")
    for _ in 0..5 { tab.press("ctrl+z") }
    tab.click("Close")
  }

  tab.press("ctrl+y")
  expect tab.value("Clause 7 gap") == "150" and money(tab)[0] == "KSh 2,888,500"
  tab.reload()
  expect tab.value("Clause 7 gap") == "150" and money(tab)[0] == "KSh 2,888,500"
}

test "a clause's number follows Undo after Ctrl+Z in a dialog" {
  tab = open_tab("/")
  type_keys(tab, first_amount, "70")
  expect money(tab)[0] == "KSh 3,113,000"
  undo_in_road_dialog(tab)
  tab.click("Undo")
  expect tab.value(first_amount) == "50" and money(tab)[0] == "KSh 2,888,500"
}

test "the budget follows Undo after Ctrl+Z in a dialog" {
  tab = open_tab("/")
  tab.click(role(:tab, "Budget"))
  type_keys(tab, "Budget to spend", "3000000")
  undo_in_road_dialog(tab)
  tab.click("Undo")
  expect tab.value("Budget to spend") == "1,800,000" and money(tab)[3] == "KSh 214,000"
}

test "in a number's field, the keys are the page's Undo and Redo" {
  set_time_limit(120s)

  tab = open_tab("/")
  type_keys(tab, first_amount, "70")
  tab.click(role(:tab, "Readings"))
  delete = "Delete gravel depth from 0+000 to 0+450"
  tab.click(delete)
  expect not tab.is_visible(delete)
  tab.click("Clause 9 gap")
  tab.press("ctrl+z")
  expect tab.is_visible(delete)
  expect tab.value(first_amount) == "70" and money(tab)[0] == "KSh 3,113,000"
  tab.press("ctrl+z")
  expect tab.value(first_amount) == "50" and money(tab)[0] == "KSh 2,888,500"
  tab.press(each("ctrl+y", "ctrl+shift+z"))
  expect tab.value(first_amount) == "70" and money(tab)[0] == "KSh 3,113,000"
}

test "a dialog can undo and redo its own typing" {
  tab = open_test_road()
  type_keys(tab, first_amount, "70")
  tab.click("Road and gravel")
  type_keys(tab, "Name", "x")
  for _ in 0..3 { tab.press("ctrl+z") }
  expect tab.value("Name") == "Test road"
  tab.press("ctrl+y")
  expect tab.value("Name") == "x"
}

test "a field gives up its typing when another tab changes the road" {
  tab = open_test_road()
  type_keys(tab, first_amount, "70")
  tab.store(:unsent, "gravel-road", json.encode(test_project()))
  expect tab.value(first_amount) == "50"
}

table Figure | label: Str {
  amount     | "Clause 1 test 1 amount"
  gap        | "Clause 6 gap"
  minimum    | "Clause 7 minimum"
  folding    | "Fold in jobs shorter than"
  budget     | "Budget to spend"
  price      | "Gravel per loose m³"
}

fn Figure.set(self, edit project: Project, number: Int) {
  match self {
    :amount => project.clauses[0] = choose(:new_gravel, :gravel, :under, number)
    :gap => project.clauses[5] = bridge(:new_gravel, number)
    :minimum => project.clauses[6] = minimum(:light_grading, number)
    :folding => project.fold_limit = number
    :budget => project.budget = number
    :price => project.prices.gravel = number
  }
}

// `entered` has the numbers that were typed and haven't been undone, from the earliest.
fn expect_figures(tab: BrowserTab, entered: [(Figure, Int)]) {
  var project = test_project()
  var shown: List<Text> = ["50", "50", "100", "0", "", ""]
  for (figure, number) in entered {
    figure.set(edit project, number)
    shown[Int(figure)] = "{number}"
  }

  expect Figure.all.map(figure => tab.value(figure.label)) == shown
  expect tab.stored(:unsent, "gravel-road") == json.encode(project)
}

test "any mix of typing, Undo, Redo and dialogs shows and saves what a plain history has" {
  set_time_limit(120s)

  var rng = random.new(each(1, 2, 3, 4))
  keys = ["ctrl+z", "ctrl+z", "ctrl+y", "ctrl+shift+z"]
  tab = open_test_road()
  tab.click(role(:tab, "Budget"))
  var entered = List<(Figure, Int)>(), undone = List<(Figure, Int)>()
  for turn in 0..25 {
    figure = Figure.all[rng.below(Figure.all.size)]
    match rng.below(8) {
      0..=2 => {
        tab.focus("Road and gravel")
        type_keys(tab, figure.label, "{101 + turn}")
        entered.push((figure, 101 + turn))
        undone.clear()
      }
      3 => tab.focus(figure.label)
      4 => {
        tab.click(if rng.below(2) == 0 { "Road and gravel" } else { "Add a key stretch" })
        if rng.below(2) == 0 { tab.press("7") }
        for _ in 0..4 { tab.press(keys[rng.below(keys.size)]) }
        tab.press("escape")
      }
      else => {
        key = keys[rng.below(keys.size)]
        tab.press(key)
        if key == "ctrl+z" {
          if entered.pop() is some(last) { undone.push(last) }
        } else if undone.pop() is some(last) {
          entered.push(last)
        }
      }
    }

    expect_figures(tab, entered)
  }
}
