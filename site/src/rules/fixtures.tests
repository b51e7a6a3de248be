// Short ways for tests to write readings and clauses.
import time
import ./span { Meter, Span }
import ./survey { Amount, Measure, Reading }

// `day` is a day of November 2026.
pub fn reading(measure: Measure, from: Meter, to: Meter, amount: Amount, day: Int = 1) -> Reading {
  date = time.Date.of(2026, 11, day) else panic("November has no such day")
  Reading { measure, span: Span { from, to }, amount, date }
}
