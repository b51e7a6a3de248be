// The project that's open, and the plan that follows from it.
import locale
import storage
import time
import extra/undo
import ../rules/example { example_project }
import ../rules/plan { Plan }
import ../rules/project { Project }
import ../rules/work_list

var history = undo.History<Project>.new(max_steps: 100)

// Undo mustn't erase what another tab has saved.
live store = storage.slot("gravel-road", example_project(), on.outside_change: @history.clear())

pub live project = @store.value
pub live is_unreadable = @store.is_unreadable
pub live road = @project.road
pub live readings = @project.readings
pub live clauses = @project.clauses
pub live gravelling = @project.gravelling
pub live plan = Plan(@readings, @road.length, @clauses)
pub live jobs = work_list.list(@plan, @clauses, @gravelling)
pub live can_undo = @history.can_undo()
pub live can_redo = @history.can_redo()

// Every change goes through here, so that each is saved at once and is one step of Undo.
pub fn change(make_change: pure fn(edit Project)) {
  before = @store.change(it => {
    unchanged = copy it
    make_change(edit it)
    unchanged
  })

  if before != @project { @history.record(before) }
}

pub fn replace(replacement: Project) { change(it => it = copy replacement) }

pub fn step_back() {
  var restored = copy @project
  if @history.undo(edit restored) { @store.set(restored) }
}

pub fn step_forward() {
  var restored = copy @project
  if @history.redo(edit restored) { @store.set(restored) }
}

pub fn today() -> time.Date {
  now = Clock.now()
  locale.local_date(now) else time.date(now)
}
