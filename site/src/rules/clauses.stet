// The clauses that a supervisor builds, and what they say that one piece of road needs.
import ./span { Meter }
import ./survey { Amount, Condition, Measure }
import ./terms { calls_for_work, could_call_for_work, joins }
import ./treatment { Layer, Treatment, layer_of, weight_of }

pub table Comparison | label: Str {
  under              | "under"
  at_least           | "at least"
}

pub data Test { measure: Measure, comparison: Comparison, amount: Amount }

// A clause with no tests would ask for work on road that nobody has seen.
pub type Tests = List<Test> where it.size >= 1

// `choose` asks for the treatment wherever all of its tests pass. `bridge` closes gaps of up to
// that length between stretches of it, and `minimum` lengthens its jobs to that.
pub type Effect = choose(Tests) | bridge(Meter) | minimum(Meter)

pub data Clause { treatment: Treatment, effect: Effect, is_on: Bool = true }

// `need` is the heaviest treatment that the readings call for. `is_surveyed` is false if a reading
// is missing, so that the piece may need more than that.
pub data Verdict { need: Treatment?, is_surveyed: Bool }

pub fn Verdict.is_sound(self) -> Bool { @need is none and @is_surveyed }

pub fn Verdict.is_unknown(self) -> Bool { @need is none and not @is_surveyed }

// Returns none if the test's measure wasn't surveyed.
pub fn Test.passes(self, condition: Condition) -> Bool? {
  amount = try condition.amount(@measure)
  match @comparison {
    :under => amount < @amount
    :at_least => amount >= @amount
  }
}

// A clause that bridges or sets a minimum has none.
pub fn Clause.tests(self) -> List<Test> {
  if @effect is :choose(tests) { tests } else { [] }
}

pub fn Clause.asks_for_work(self, condition: Condition) -> Bool {
  claim result == calls_for_work(self, condition)

  @is_on and @effect is :choose(tests) and tests.all(test => test.passes(condition) == true)
}

// Unlike `asks_for_work`, this is also true if the answer waits on a missing reading.
pub fn Clause.may_ask_for_work(self, condition: Condition) -> Bool {
  claim result == could_call_for_work(self, condition)

  @is_on and @effect is :choose(tests) and tests.all(test => test.passes(condition) != false)
}

// Of the clauses that ask for work, the heaviest wins, so their order doesn't matter.
fn heaviest_need(clauses: [Clause], layer: Layer, condition: Condition) -> Treatment? {
  claim every clause in clauses {
    if clause.treatment.layer == layer and clause.asks_for_work(condition) {
      weight_of(result) >= clause.treatment.weight
    }
  }

  claim if result is some(need) {
    need.layer == layer
      and clauses.any(clause => clause.treatment == need and clause.asks_for_work(condition))
  }

  var need: Treatment? = none
  for clause in clauses {
    is_heavier = clause.treatment.layer == layer and clause.treatment.weight > weight_of(need)
    if is_heavier and clause.asks_for_work(condition) { need = clause.treatment }
  }

  need
}

pub fn judge(clauses: [Clause], layer: Layer, condition: Condition) -> Verdict {
  claim result.is_sound() == terms.is_sound(clauses, layer, condition)
  claim (result.need is not none) == terms.needs_work(clauses, layer, condition)

  // Whatever the clauses are, road that nobody has surveyed is unknown.
  claim if condition == Condition {} { result.is_unknown() }

  // With every reading in, there's always an answer.
  claim if Measure.all.all(measure => condition.amount(measure) is not none) { result.is_surveyed }

  need = heaviest_need(clauses, layer, condition)
  is_measured =
    Measure.all.all(measure => layer_of(measure) != layer or condition.amount(measure) is not none)
  may_need_more = clauses.any(
    clause => clause.treatment.layer == layer
      and clause.treatment.weight > weight_of(need)
      and clause.may_ask_for_work(condition)
  )

  Verdict { need, is_surveyed: is_measured and not may_need_more }
}

// Filling in the missing readings can't show that a piece which was called sound needed work.
pub proof fn sound_stays_sound(clauses: [Clause], layer: Layer, now: Condition, later: Condition) {
  require every measure: Measure {
    now.amount(measure) is none or now.amount(measure) == later.amount(measure)
  }

  claim if judge(clauses, layer, now).is_sound() { judge(clauses, layer, later).is_sound() }
}

// The longest gap that the clauses bridge for a treatment, which is 0 if none of them does.
pub fn longest_gap(clauses: [Clause], treatment: Treatment) -> Meter {
  claim result == 0 or clauses.any(clause => joins(clause, treatment))

  var longest: Meter = 0
  for clause in clauses {
    if clause.is_on and clause.treatment == treatment and clause.effect is :bridge(gap) {
      longest = max(longest, gap)
    }
  }

  longest
}

// The length that the clauses want a treatment's jobs to reach, which is 0 if none of them says.
pub fn minimum_length(clauses: [Clause], treatment: Treatment) -> Meter {
  claim result == 0 or clauses.any(clause => joins(clause, treatment))

  var minimum: Meter = 0
  for clause in clauses {
    if clause.is_on and clause.treatment == treatment and clause.effect is :minimum(length) {
      minimum = max(minimum, length)
    }
  }

  minimum
}
