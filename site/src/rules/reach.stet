// What one clause does to the plan. Folding comes after the clauses, so it plays no part here.
import ./clauses { Clause, longest_gap, minimum_length }
import ./plan { Plan }
import ./span { Span }

// The stretches whose treatment the clause chooses, or that it adds to jobs.
pub fn stretches(plan: Plan, clauses: [Clause], clause: Clause) -> List<Span> {
  if not clause.is_on or is_overruled(clauses, clause) { return [] }

  plan.unfolded_spots(clause.treatment.layer).spans_where(spot => match clause.effect {
    :choose(_) => spot.verdict.need == clause.treatment and clause.asks_for_work(spot.condition)
    :bridge(_) => spot.work == clause.treatment and spot.reason == :bridged
    :minimum(_) => spot.work == clause.treatment and spot.reason == :lengthened
  })
}

// The meters that the clause matches, but where another asks for heavier work.
pub fn meters_outweighed(plan: Plan, clause: Clause) -> Int {
  plan.unfolded_spots(clause.treatment.layer).meters_where(
    spot => spot.verdict.need != clause.treatment and clause.asks_for_work(spot.condition)
  )
}

// Whether a joining clause has no effect because another gives a greater length.
pub fn is_overruled(clauses: [Clause], clause: Clause) -> Bool {
  match clause.effect {
    :choose(_) => false
    :bridge(gap) => gap < longest_gap(clauses, clause.treatment)
    :minimum(length) => length < minimum_length(clauses, clause.treatment)
  }
}
