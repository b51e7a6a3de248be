import ./example { example_project }
import ./fixtures { example_before_budgets }
import ./prices { Prices }
import ./span { Span }

fn open(text: Str) -> Project {
  read(text, time.Date.of(2027, 1, 8) else panic("that's a date"))
}

fn mistake(text: Str) -> Text {
  _ = open(text) catch found { return found.text }
  ""
}

test "an older road opens with blank figures, the usual ranking and no key stretches" {
  opened = open(example_before_budgets)
  expect opened == Project { ..example_project(), prices: Prices {}, budget: none }
  expect opened.key_stretches.is_empty() and opened.fold_limit == 0
  expect opened.ranking.map(it => it.name).join(" ")
    == "ditch_recutting ditch_cleaning heavy_grading new_gravel light_grading"
}

test "a file's key stretch may reach the road's end, and no further" {
  saved = Project { ..example_project(), key_stretches: [Span { from: 8000, to: 8400 }] }
  expect open(write(saved)) == saved
  expect mistake(write(Project { ..saved, key_stretches: [Span { from: 8000, to: 8401 }] }))
    == "The key stretch from 8+000 to 8+401 is wrong. The road ends at 8+400."
}

test "a file with a figure out of range, or a ranking that repeats or lacks a treatment, is refused" {
  for (good, bad) in [
    (`"budget":1800000`, `"budget":2000000001`),
    (`"fold_limit":0`, `"fold_limit":1001`),
    (`"fold_limit":0`, `"fold_limit":-1`),
    (`"gravel":1500`, `"gravel":-1`),
    (`"new_gravel",200`, `"new_gravel",100001`),
    (`["ditch_recutting",`, `["new_gravel",`),
    (`["ditch_recutting",`, `["ditch_recutting","ditch_recutting",`),
  ] {
    expect mistake(write(example_project()).replace(good, bad))
      == "That isn't a road saved from this page."
  }
}
