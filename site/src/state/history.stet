// The steps of Undo and Redo. `now` is always the project as it stands.
import extra/undo
import ../rules/project { Project }

var steps = undo.History<Project>.new(max_steps: 100)

// A number that's typed key by key is one step, which is recorded when the typing ends.
var before_typing: Project? = none

// This is true from a number's first key until it's finished. Undo, Redo and another tab's change
// all end the typing, even in a field that keeps the focus.
pub live is_typing = @before_typing is not none

pub fn record(before: Project, now: Project) {
  if before != now { @steps.record(before) }
}

pub fn begin_typing(now: Project) {
  if @before_typing is none { @before_typing = now }
}

pub fn end_typing(now: Project) { record(@before_typing.take() else return, now) }

fn has_typed(now: Project) -> Bool { @before_typing is some(before) and before != now }

pub fn can_undo(now: Project) -> Bool { @steps.can_undo() or has_typed(now) }

pub fn can_redo(now: Project) -> Bool { @steps.can_redo() and not has_typed(now) }

// Returns the project to go back to, if there's a step to undo.
pub fn step_back(now: Project) -> Project? {
  end_typing(now)
  var restored = copy now
  if @steps.undo(edit restored) { restored } else { none }
}

pub fn step_forward(now: Project) -> Project? {
  end_typing(now)
  var restored = copy now
  if @steps.redo(edit restored) { restored } else { none }
}

pub fn clear() {
  @before_typing = none
  @steps.clear()
}
