// The stretches that the diagram picks out, for the clause that's pointed at or being edited.
import ../rules/reach
import ../rules/span { Span }
import ./desk
import ./results

var pointed: Int? = none
var focused: Int? = none

pub live stretches = if @pointed is some(index) {
  stretches_of(index)
} else {
  stretches_of(@focused)
}

fn stretches_of(index: Int?) -> List<Span> {
  clause = desk.clauses.get(index else return []) else return []
  reach.stretches(results.plan, desk.clauses, clause)
}

pub fn point_at(index: Int?) { @pointed = index }

pub fn focus_on(index: Int?) { @focused = index }
