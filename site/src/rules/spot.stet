// What the plan says about one place on one layer of the road.
import ./clauses { Clause, Verdict, judge }
import ./span { Span }
import ./strip { Strip }
import ./survey { Condition }
import ./terms { joins }
import ./treatment { Layer, Treatment, weight_of }

// Why a place gets the work that it does.
pub type Reason = needed | bridged | lengthened | folded

// Other files can't write these fields, so no way of joining stretches can break the claims.
pub type Spot {
  pub readonly condition: Condition,
  pub readonly verdict: Verdict,
  pub readonly work: Treatment?,
  pub readonly reason: Reason,
}
  // The work is never lighter than what the readings call for.
  claim weight_of(@work) >= weight_of(@verdict.need)
  // No work is planned on unknown road.
  claim if @verdict.is_unknown() { @work is none }
  // Work that's said to be needed is just what the readings call for.
  claim if @reason == :needed {
    @work == @verdict.need
  } else {
    weight_of(@work) > weight_of(@verdict.need)
  }

pub fn Spot.new(clauses: [Clause], layer: Layer, condition: Condition) -> Spot {
  verdict = judge(clauses, layer, condition)
  Spot { condition, verdict, work: verdict.need, reason: :needed }
}

pub spec fn Spot.follows(self, clauses: [Clause], layer: Layer, condition: Condition) -> Bool {
  @condition == condition
    and @verdict == judge(clauses, layer, condition)
    and (@work is none or @work?.layer == layer)
}

// Only folding gives a place work that it doesn't need and that no clause joins.
pub spec fn Spot.is_needed_or_joined(self, clauses: [Clause]) -> Bool {
  @work == @verdict.need or (@work is some(work) and clauses.any(clause => joins(clause, work)))
}

// Whether a job of this treatment could run through here.
pub fn Spot.has_room_for(self, treatment: Treatment) -> Bool {
  not @verdict.is_unknown() and weight_of(@work) <= treatment.weight
}

// Gives the place this treatment, unless it's unknown or already gets as much.
pub fn Spot.raised(self, treatment: Treatment, reason: Reason) -> Spot {
  require reason != :needed

  if @verdict.is_unknown() or weight_of(@work) >= treatment.weight { return self }
  Spot { ..self, work: treatment, reason }
}

// A job is a span that all gets one treatment, while the meter on either side of it doesn't.
pub spec fn is_job(spots: Strip<Spot>, span: Span, treatment: Treatment) -> Bool {
  (every meter in span.from..span.to { spots.at(meter)?.work == treatment })
    and spots.at(span.from - 1)?.work != treatment
    and spots.at(span.to)?.work != treatment
}
