import ./fixtures { bridge, choose, minimum }

fn usual_clauses() -> List<Clause> {
  [
    choose(:light_grading, :ruts, :at_least, 25),
    choose(:new_gravel, :gravel, :under, 50),
    choose(:heavy_grading, :ruts, :at_least, 50),
    choose(:ditch_cleaning, :ditches, :at_least, 30),
  ]
}

fn surface(condition: Condition) -> Verdict { judge(usual_clauses(), :surface, condition) }

test "“under” leaves its amount out, and “at least” takes it in" {
  expect surface(Condition { gravel: 50, ruts: 24 }).is_sound()
  expect surface(Condition { gravel: 50, ruts: 25 }).need == :light_grading
  expect surface(Condition { gravel: 49, ruts: 24 }).need == :new_gravel
}

test "the heaviest treatment wins, wherever its clause stands" {
  condition = Condition { gravel: 20, ruts: 80, ditches: 40 }
  for clauses in [usual_clauses(), usual_clauses().reversed()] {
    expect judge(clauses, :surface, condition).need == :new_gravel
    expect judge(clauses, :drainage, condition).need == :ditch_cleaning
  }
}

test "one good reading doesn't make a surface sound, but one bad one asks for work" {
  expect surface(Condition { ruts: 5 }).is_unknown()
  expect surface(Condition { ruts: 60 }) == Verdict { need: :heavy_grading, is_surveyed: false }
  expect judge([], :surface, Condition { ruts: 5 }).is_unknown()
}

test "a clause that waits on the ditches leaves the surface unknown, unless it has already failed" {
  tests: Tests = [
    Test { measure: :ruts, comparison: :at_least, amount: 15 },
    Test { measure: :ditches, comparison: :at_least, amount: 70 },
  ]

  clauses = [Clause { treatment: :heavy_grading, effect: :choose(tests) }]
  expect judge(clauses, :surface, Condition { gravel: 100, ruts: 20 }).is_unknown()
  expect judge(clauses, :surface, Condition { gravel: 100, ruts: 10 }).is_sound()
  expect judge(clauses, :surface, Condition { gravel: 100, ruts: 20, ditches: 60 }).is_sound()
  expect judge(clauses, :surface, Condition { gravel: 100, ruts: 20, ditches: 70 }).need
    == :heavy_grading
}

test "a clause that's switched off does nothing" {
  clauses = [
    choose(:new_gravel, :gravel, :under, 50), bridge(:new_gravel, 50), minimum(:new_gravel, 90),
  ]
  off = clauses.map(clause => Clause { ..clause, is_on: false })
  expect judge(off, :surface, Condition { gravel: 0, ruts: 0 }).is_sound()
  expect longest_gap(off, :new_gravel) == 0 and minimum_length(off, :new_gravel) == 0
}

test "of two joining clauses for one treatment, the longer counts" {
  clauses = [
    bridge(:new_gravel, 80),
    bridge(:new_gravel, 50),
    bridge(:light_grading, 900),
    minimum(:new_gravel, 300),
    minimum(:new_gravel, 200),
    minimum(:light_grading, 700),
  ]

  expect longest_gap(clauses, :new_gravel) == 80 and minimum_length(clauses, :new_gravel) == 300
}
