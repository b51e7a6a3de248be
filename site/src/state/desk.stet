// The project that's open. Every change goes through here, so that each is saved at once and can be
// undone.
import ../rules/project { Project }
import ./history
import ./saving { saved_project }

live store = saved_project(on.outside_change: hear_outside_change())

pub live project = @store.project
pub live is_unreadable = @store.is_unreadable

pub live road = @project.road
pub live readings = @project.readings
pub live clauses = @project.clauses
pub live fold_limit = @project.fold_limit
pub live gravelling = @project.gravelling
pub live prices = @project.prices
pub live budget = @project.budget
pub live ranking = @project.ranking
pub live key_stretches = @project.key_stretches

pub live can_undo = history.can_undo(@project)
pub live can_redo = history.can_redo(@project)

// How many times another tab has changed the project.
pub var outside_changes = 0

// This is true only inside `take_key`, and tells `change` that it's not a step of its own.
var is_taking_key = false

pub fn change(make_change: pure fn(edit Project)) {
  if not @is_taking_key { end_typing() }
  before = @store.change(make_change)
  if not @is_taking_key { history.record(before, @project) }
}

pub fn replace(replacement: Project) { change(it => it = copy replacement) }

// Runs the handler for one key of a number. All that it changes, up to `end_typing`, is one step of
// Undo.
pub fn take_key(handle: fn()) {
  history.begin_typing(@project)
  @is_taking_key = true
  handle()
  @is_taking_key = false
}

pub fn end_typing() { history.end_typing(@project) }

pub fn step_back() { @store.set(history.step_back(@project) else return) }

pub fn step_forward() { @store.set(history.step_forward(@project) else return) }

fn hear_outside_change() {
  @outside_changes += 1

  // Undo mustn't erase what another tab has saved.
  history.clear()
}
