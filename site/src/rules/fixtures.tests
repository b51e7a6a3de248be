// Short ways for tests to write readings, clauses and jobs.
import time
import ./clauses { Clause, Comparison, Test }
import ./span { Meter, Span }
import ./survey { Amount, Measure, Reading }
import ./treatment { Treatment }
import ./work_list { Item }

// `day` is a day of November 2026.
pub fn reading(measure: Measure, from: Meter, to: Meter, amount: Amount, day: Int = 1) -> Reading {
  date = time.Date.of(2026, 11, day) else panic("November has no such day")
  Reading { measure, span: Span { from, to }, amount, date }
}

pub fn choose(
  treatment: Treatment,
  measure: Measure,
  comparison: Comparison,
  amount: Amount,
) -> Clause {
  Clause { treatment, effect: :choose([Test { measure, comparison, amount }]) }
}

pub fn bridge(treatment: Treatment, gap: Meter) -> Clause {
  Clause { treatment, effect: :bridge(gap) }
}

pub fn minimum(treatment: Treatment, length: Meter) -> Clause {
  Clause { treatment, effect: :minimum(length) }
}

pub fn job(treatment: Treatment, from: Meter, to: Meter) -> Item {
  Item {
    name: "{treatment.name} {from}",
    treatment,
    span: Span { from, to },
    bridged: 0,
    lengthened: 0,
    folded: 0,
    partly_surveyed: 0,
    is_short: false,
    gravel: none,
  }
}

// The example, as the page saved it before there were budgets.
pub const example_before_budgets: Str = embed "example_before_budgets.json"
