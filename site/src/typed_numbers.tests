// The ways that a number may be written, in the clauses and in the Budget tab.
import test_tabs { css, open_tab, role }
import ./page_steps { enter }
import ./test_road { money, open_test_road, table_rows, totals }

with test_tabs

const folding = "Fold in jobs shorter than"

test "the folding figure and a clause's number take commas, unless they're misplaced" {
  set_time_limit(120s)

  tab = open_tab("/")
  enter(tab, folding, "1,000")
  expect tab.texts(css(".folding p")) == ["Folds in 1,850 m."] and money(tab)[0] == "KSh 4,086,000"
  expect table_rows(tab, ".work-list").size == 12
  enter(tab, folding, "0")
  enter(tab, "Clause 7 gap", "2,000")
  expect totals(tab)[1] == "3,300 m" and money(tab)[0] == "KSh 4,358,000"

  for (field, text) in [(folding, "1,00"), (folding, "1,001"), ("Clause 7 gap", "1,00")] {
    enter(tab, field, text)
    expect tab.value(folding) == "0" and tab.value("Clause 7 gap") == "2000"
  }

  expect tab.is_visible("Clause 7 gap has to be a whole number, from 0 to 200,000.")
}

test "each kind of number in the clauses takes commas just as the Budget tab does" {
  set_time_limit(120s)

  (field, limit) = each(
    ("Clause 1 test 1 amount", 500),
    ("Clause 6 gap", 200_000),
    ("Clause 7 minimum", 200_000),
    (folding, 1000),
  )

  tab = open_test_road()
  tab.click(role(:tab, "Budget"))
  for number in [499, 1000, 200_000, 200_001] {
    digits = "{number}"
    for place in 0..=digits.size {
      for it in ["Budget to spend", field] {
        if tab.value(it) != "7" { enter(tab, it, "7") }
        enter(tab, it, "{digits[..place]},{digits[place..]}")
      }

      is_taken = tab.value("Budget to spend") != "7" and number <= limit
      expect tab.value(field) == if is_taken { digits } else { "7" }
    }
  }
}
