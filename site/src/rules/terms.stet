// What the words in the promises mean. They're written out again here, and call none of the
// planner's helpers, so that a slip in the planner can't change what's promised as well.
import ./clauses { Clause, Test }
import ./funding { Line }
import ./gravel { Gravelling, Order }
import ./span { Span }
import ./survey { Condition, Measure }
import ./treatment { Layer, Treatment }
import ./work_list { Item }

pub spec fn covers(span: Span, meter: Int) -> Bool { span.from <= meter and meter < span.to }

pub spec fn layer_treated_by(treatment: Treatment) -> Layer {
  match treatment {
    :light_grading | :heavy_grading | :new_gravel => :surface
    :ditch_cleaning | :ditch_recutting => :drainage
  }
}

pub spec fn layer_measured_by(measure: Measure) -> Layer {
  match measure {
    :gravel | :ruts => :surface
    :ditches => :drainage
  }
}

// Whether a piece that needs one treatment can be given another without being downgraded.
pub spec fn is_as_good(given: Treatment, needed: Treatment) -> Bool {
  match needed {
    :light_grading => given is :light_grading | :heavy_grading | :new_gravel
    :heavy_grading => given is :heavy_grading | :new_gravel
    :new_gravel => given == :new_gravel
    :ditch_cleaning => given is :ditch_cleaning | :ditch_recutting
    :ditch_recutting => given == :ditch_recutting
  }
}

pub spec fn found(condition: Condition, measure: Measure) -> Int? {
  match measure {
    :gravel => condition.gravel
    :ruts => condition.ruts
    :ditches => condition.ditches
  }
}

// “Under” leaves the limit itself out, and “at least” takes it in. A missing reading meets neither.
pub spec fn meets(condition: Condition, test: Test) -> Bool {
  found(condition, test.measure) is some(amount) and match test.comparison {
    :under => amount < test.amount
    :at_least => amount >= test.amount
  }
}

// The clause is switched on, chooses a treatment, and has all of its tests met.
pub spec fn calls_for_work(clause: Clause, condition: Condition) -> Bool {
  clause.is_on
    and clause.effect is :choose(tests)
    and every test in tests { meets(condition, test) }
}

// The clause calls for work, or would if the missing readings turned out badly.
pub spec fn could_call_for_work(clause: Clause, condition: Condition) -> Bool {
  clause.is_on and clause.effect is :choose(tests) and every test in tests {
    found(condition, test.measure) is none or meets(condition, test)
  }
}

// The layer has each of its readings, and no clause could call for work on it.
pub spec fn is_sound(clauses: [Clause], layer: Layer, condition: Condition) -> Bool {
  (every measure: Measure {
    if layer_measured_by(measure) == layer { found(condition, measure) is not none }
  })
    and every clause in clauses {
      if layer_treated_by(clause.treatment) == layer { not could_call_for_work(clause, condition) }
    }
}

pub spec fn needs_work(clauses: [Clause], layer: Layer, condition: Condition) -> Bool {
  any clause in clauses {
    layer_treated_by(clause.treatment) == layer and calls_for_work(clause, condition)
  }
}

// The clause is switched on, and bridges this treatment's gaps or lengthens its jobs.
pub spec fn joins(clause: Clause, treatment: Treatment) -> Bool {
  clause.is_on and clause.treatment == treatment and clause.effect is :bridge(_) | :minimum(_)
}

// A clause calls for the treatment in this condition, or else joins its jobs.
pub spec fn is_asked_for(clauses: [Clause], treatment: Treatment, condition: Condition) -> Bool {
  any clause in clauses {
    joins(clause, treatment)
      or (clause.treatment == treatment and calls_for_work(clause, condition))
  }
}

// One of the layer's jobs has this meter.
pub spec fn is_in_a_job(jobs: [Item], layer: Layer, meter: Int) -> Bool {
  any job in jobs {
    covers(job.span, meter) and layer_treated_by(job.treatment) == layer
  }
}

// The millimeters to lay: enough to reach the full depth, and at least the thinnest layer. Where
// the depth wasn't measured, none is left.
pub spec fn layer_needed(gravelling: Gravelling, condition: Condition) -> Int {
  max(gravelling.full_depth - (condition.gravel else 0), gravelling.thinnest_layer)
}

// The order is never short, and is over by less than one cubic meter and less than one load.
// `layers` is the millimeters to lay on each meter of the job, added up.
pub spec fn is_right_order(order: Order, gravelling: Gravelling, layers: Int) -> Bool {
  // Thousandths of a meter deep, times tenths wide, times a percentage, are millionths of a m³.
  exact = layers * gravelling.width.units * (100 + gravelling.allowance)
  0 <= order.cubic_meters * 1_000_000 - exact < 1_000_000
    and 0 <= order.loads * gravelling.tipper - order.cubic_meters < gravelling.tipper
}

// The funded jobs' costs, each counted once.
pub spec fn money_spent(lines: [Line]) -> Int {
  lines.sum(line => if line.status == :funded { line.cost else 0 } else { 0 })
}

// The job is new gravel, and shares a meter with this drainage job, which isn't funded.
pub spec fn waits_on(job: Item, drain: Line) -> Bool {
  job.treatment == :new_gravel
    and layer_treated_by(drain.job.treatment) == :drainage
    and max(job.span.from, drain.job.span.from) < min(job.span.to, drain.job.span.to)
    and drain.status != :funded
}

pub spec fn drainage_owed(lines: [Line], job: Item) -> Int {
  lines.sum(drain => if waits_on(job, drain) { drain.cost else 0 } else { 0 })
}

// The job and any drainage that it waits on all have costs, and the money covers them together.
pub spec fn could_fund(money: Int, lines: [Line], line: Line) -> Bool {
  line.cost is some(cost)
    and cost + drainage_owed(lines, line.job) <= money
    and every drain in lines { drain.cost is not none or not waits_on(line.job, drain) }
}
