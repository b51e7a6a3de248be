// Short ways for tests to write readings and clauses.
import time
import ./clauses { Clause, Comparison, Test }
import ./span { Meter, Span }
import ./survey { Amount, Measure, Reading }
import ./treatment { Treatment }

// `day` is a day of November 2026.
pub fn reading(measure: Measure, from: Meter, to: Meter, amount: Amount, day: Int = 1) -> Reading {
  date = time.Date.of(2026, 11, day) else panic("November has no such day")
  Reading { measure, span: Span { from, to }, amount, date }
}

pub fn choose(
  treatment: Treatment,
  measure: Measure,
  comparison: Comparison,
  amount: Amount,
) -> Clause {
  Clause { treatment, effect: :choose([Test { measure, comparison, amount }]) }
}

pub fn bridge(treatment: Treatment, gap: Meter) -> Clause {
  Clause { treatment, effect: :bridge(gap) }
}

pub fn minimum(treatment: Treatment, length: Meter) -> Clause {
  Clause { treatment, effect: :minimum(length) }
}
