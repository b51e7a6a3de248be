// Says in words why a place gets the work that it does.
import ../rules/clauses { Clause }
import ../rules/funding { Line }
import ../rules/gravel { Gravelling }
import ../rules/shillings
import ../rules/spot { Spot }
import ../rules/survey { Measure }
import ../rules/treatment { Layer, layer_of }

pub fn explain(spot: Spot, layer: Layer, clauses: [Clause], gravelling: Gravelling) -> Text {
  var sentences = List<Text>()
  if not spot.verdict.is_unknown() { sentences.push(cause(spot, clauses)) }
  if spot.work == :new_gravel {
    sentences.push("Lay {gravelling.layer_over(spot.condition.gravel)} mm.")
  }

  if not spot.verdict.is_surveyed {
    awaited = spot.condition.missing().filter(measure => is_awaited(measure, spot, layer, clauses))
    sentences.push("Nobody has measured the {name_measures(awaited)} here.")
  }

  sentences.join(" ")
}

// A job may have a cost, a status, both or neither.
pub fn explain_money(line: Line) -> Text? {
  var sentences = List<Text>()
  if line.cost is some(cost) { sentences.push("Costs {shillings.write(cost)}.") }
  if line.status is some(status) { sentences.push("{status.label}.") }
  if sentences.is_empty() { none } else { sentences.join(" ") }
}

fn cause(spot: Spot, clauses: [Clause]) -> Text {
  alone = if spot.verdict.need is some(need) {
    "needs {need.label.lower_ascii()}"
  } else {
    "is sound"
  }

  match spot.reason {
    :bridged => "This bridges a gap. By itself it {alone}."
    :lengthened => "This lengthens a short job. By itself it {alone}."
    :folded => "This was folded in from a short job. By itself it {alone}."
    :needed => {
      deciding = clauses.find_where(
        clause => clause.treatment == spot.work and clause.asks_for_work(spot.condition)
      )
      if deciding is some(index) {
        "Clause {index + 1} asks for it."
      } else {
        "No clause asks for work."
      }
    }
  }
}

// A layer waits on its own measures, and on any other that one of its undecided clauses tests.
fn is_awaited(measure: Measure, spot: Spot, layer: Layer, clauses: [Clause]) -> Bool {
  layer_of(measure) == layer
    or clauses.any(
      clause => clause.treatment.layer == layer
        and clause.may_ask_for_work(spot.condition)
        and clause.tests().any(test => test.measure == measure)
    )
}

fn name_measures(measures: [Measure]) -> Text {
  names = measures.map(measure => measure.label.lower_ascii())
  if names.size <= 1 { return names.join("") }
  "{names[..names.size - 1].join(", ")} or {names[names.size - 1]}"
}

expect name_measures(Measure.all) == "gravel depth, rut depth or ditch blockage"
