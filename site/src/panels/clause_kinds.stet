// The three kinds of clause, and what a new clause or test starts as.
import ../rules/clauses { Clause, Test }
import ../rules/survey { Measure }

pub table Kind | title: Str           | adding: Str              | hint: Str {
  choose       | "Choose a treatment" | "Add a treatment clause" | "Where several clauses match, the heaviest treatment wins."
  bridge       | "Bridge short gaps"  | "Add a bridging clause"  | "A gap is never bridged across unknown road."
  minimum      | "Set a minimum job"  | "Add a minimum clause"   | "A short job is lengthened, and never dropped."
}

pub fn kind_of(clause: Clause) -> Kind {
  match clause.effect {
    :choose(_) => :choose
    :bridge(_) => :bridge
    :minimum(_) => :minimum
  }
}

pub table new_clause(kind: Kind) -> Clause {
  :choose  => Clause { treatment: :light_grading, effect: :choose([usual_test(:ruts)]) }
  :bridge  => Clause { treatment: :heavy_grading, effect: :bridge(100) }
  :minimum => Clause { treatment: :heavy_grading, effect: :minimum(200) }
}

pub table usual_test(measure: Measure) -> Test {
  :gravel  => Test { measure, comparison: :under, amount: 50 }
  :ruts    => Test { measure, comparison: :at_least, amount: 25 }
  :ditches => Test { measure, comparison: :at_least, amount: 30 }
}

// A further test starts on a measure that the clause doesn't look at yet.
pub fn next_test(tests: [Test]) -> Test {
  unused = Measure.all.first_where(measure => tests.all(test => test.measure != measure))
  usual_test(unused else Measure.ruts)
}
