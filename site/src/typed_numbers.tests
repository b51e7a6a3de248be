// The ways that a number may be written, in the clauses and in the Budget tab.
import test_tabs { css, open_tab, role }
import ./page_steps { enter }
import ./test_road { money, open_test_road, table_rows, totals }

with test_tabs

const folding = "Fold in jobs shorter than"
const gap = "Clause 7 gap"
const budget = "Budget to spend"

test "the folding figure and a clause's number take commas, unless they're misplaced" {
  set_time_limit(120s)

  tab = open_tab("/")
  enter(tab, folding, "1,000")
  expect tab.texts(css(".folding p")) == ["Folds in 1,850 m."] and money(tab)[0] == "KSh 4,086,000"
  expect table_rows(tab, ".work-list").size == 12
  enter(tab, folding, "0")
  enter(tab, gap, "2,000")
  expect totals(tab)[1] == "3,300 m" and money(tab)[0] == "KSh 4,358,000"

  for (field, text) in [(folding, "1,00"), (folding, "1,001"), (gap, "1,00")] {
    enter(tab, field, text)
    expect tab.value(folding) == "0" and tab.value(gap) == "2000"
  }

  expect tab.is_visible("Clause 7 gap has to be a whole number, from 0 to 200,000.")
}

test "each kind of number in the clauses takes commas just as the Budget tab does" {
  set_time_limit(120s)

  (field, limit) = each(
    ("Clause 1 test 1 amount", 500),
    ("Clause 6 gap", 200_000),
    ("Clause 7 minimum", 200_000),
    (folding, 1000),
  )

  tab = open_test_road()
  tab.click(role(:tab, "Budget"))
  for number in [499, 1000, 200_000, 200_001] {
    digits = "{number}"
    for place in 0..=digits.size {
      for it in [budget, field] {
        if tab.value(it) != "7" { enter(tab, it, "7") }
        enter(tab, it, "{digits[..place]},{digits[place..]}")
      }

      is_taken = tab.value(budget) != "7" and number <= limit
      expect tab.value(field) == if is_taken { digits } else { "7" }
    }
  }
}

test "a clause's number may have a sign or commas but not both, and a sum of money has no sign" {
  set_time_limit(120s)

  tab = open_tab("/")
  enter(tab, gap, "+70")
  expect tab.value(gap) == "70" and money(tab)[0] == "KSh 2,912,000"
  enter(tab, gap, "+1,000")
  expect tab.value(gap) == "70"
  expect tab.is_visible("{gap} has to be a whole number, from 0 to 200,000.")

  tab.click(role(:tab, "Budget"))
  enter(tab, budget, "+70")
  expect tab.value(budget) == "1,800,000"
  expect tab.is_visible("{budget} has to be blank, or whole shillings from 0 to 2,000,000,000.")
}

test "a number may start with a zero" {
  tab = open_tab("/")
  tab.click(role(:tab, "Budget"))
  for field in [gap, budget] {
    enter(tab, field, "070")
    expect tab.value(field) == "70"
  }
}

test "the arrows change a clause's number in one step of Undo, and leave the budget alone" {
  tab = open_tab("/")
  for _ in 0..2 { tab.press_in(gap, "up") }
  expect tab.value(gap) == "120"
  tab.click("Undo")
  expect tab.value(gap) == "100" and tab.is_disabled("Undo")

  tab.click(role(:tab, "Budget"))
  for key in ["up", "down"] {
    tab.press_in(budget, key)
    expect tab.value(budget) == "1,800,000" and tab.is_disabled("Undo")
  }
}

test "Enter ends a step of Undo in the budget, though the field keeps the focus" {
  tab = open_tab("/")
  tab.click(role(:tab, "Budget"))
  tab.type(budget, "2000000")
  tab.press("enter")
  expect tab.value(budget) == "2,000,000" and money(tab)[3] == "KSh 60,000"
  expect tab.is_focused(budget)
  tab.type(budget, "3000000")
  tab.press("enter")
  tab.click("Undo")
  expect tab.value(budget) == "2,000,000"
}
