// What the diagram's lanes show for one place.
import ../rules/clauses { Clause }
import ../rules/spot { Spot }
import ../rules/strip { Strip }
import ../rules/survey { Amount, Condition, Measure }
import ../rules/treatment { Treatment, layer_of }

pub type Mark = work(Treatment) | sound | unknown

// What the clauses ask for, before any joining.
pub fn needed(spot: Spot) -> Mark {
  claim (result == :sound) == spot.verdict.is_sound()
  claim (result == :unknown) == spot.verdict.is_unknown()

  if spot.verdict.need is some(need) { return :work(need) }
  if spot.verdict.is_surveyed { :sound } else { :unknown }
}

pub fn planned(spot: Spot) -> Mark {
  claim if result == :sound { spot.verdict.is_sound() }
  claim (result == :unknown) == spot.verdict.is_unknown()

  if spot.work is some(work) { :work(work) } else { needed(spot) }
}

pub fn Mark.label(self) -> Text {
  match self {
    :work(work) => work.label
    :sound => "Sound"
    :unknown => "Unknown"
  }
}

// The style sheet has a color for each of these names.
pub fn Mark.tone(self) -> Literal {
  match self {
    :work(work) => work.name
    :sound => "sound"
    :unknown => "unknown"
  }
}

// A reading's bar has the color of the heaviest treatment that it helps to call for on its layer.
pub data Bar { amount: Amount, calls_for: Treatment? }

pub fn bars(pieces: Strip<Condition>, measure: Measure, clauses: [Clause]) -> Strip<Bar?> {
  pieces.map(condition => bar(condition, measure, clauses))
}

fn bar(condition: Condition, measure: Measure, clauses: [Clause]) -> Bar? {
  amount = try condition.amount(measure)
  asking = clauses.filter(
    clause => clause.treatment.layer == layer_of(measure)
      and clause.asks_for_work(condition)
      and clause.tests().any(test => test.measure == measure)
  )
  Bar { amount, calls_for: asking.max_by(clause => clause.treatment.weight)?.treatment }
}

// The amounts that the clauses compare a measure with, from the lowest.
pub fn thresholds(measure: Measure, clauses: [Clause]) -> List<Amount> {
  var amounts = List<Amount>()
  for clause in clauses.filter(it => it.is_on) {
    for test in clause.tests() {
      if test.measure == measure and not amounts.has(test.amount) { amounts.push(test.amount) }
    }
  }

  amounts.sorted()
}
