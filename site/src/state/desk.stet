// The project that's open, and the plan that follows from it.
import locale
import storage
import time
import extra/undo
import ../rules/example { example_project }
import ../rules/funding { fund }
import ../rules/plan { Plan }
import ../rules/priority { most_urgent_first }
import ../rules/project { Project }
import ../rules/work_list

var history = undo.History<Project>.new(max_steps: 100)

// A number that's typed key by key is one step of Undo, which is recorded when the typing ends.
var before_typing: Project? = none

// This is true from a number's first key until it's finished. Undo, Redo and another tab's change
// all end the typing, even in a field that keeps the focus.
pub live is_typing = @before_typing is not none

// This is true only inside `take_key`, and tells `change` that it was called for one key.
var is_taking_key = false

pub var outside_changes = 0

// A browser may still have a road in `:local`, which stands in until the next change is saved.
live local_store = storage.slot("gravel-road", example_project())

// Only `:unsent` outlasts a killed browser.
live store = storage.slot(
  "gravel-road",
  @local_store.value,
  area: :unsent,
  on.outside_change: hear_outside_change(),
)

pub live project = @store.value

pub live is_unreadable =
  @store.is_unreadable or (@store.found is none and @local_store.is_unreadable)

pub live road = @project.road
pub live readings = @project.readings
pub live clauses = @project.clauses
pub live fold_limit = @project.fold_limit
pub live gravelling = @project.gravelling
pub live plan = Plan(@readings, @road.length, @clauses, @fold_limit)
pub live jobs = work_list.list(@plan, @clauses, @gravelling)

pub live prices = @project.prices
pub live budget = @project.budget
pub live ranking = @project.ranking
pub live key_stretches = @project.key_stretches
live urgent_first = most_urgent_first(@jobs, @plan.pieces, @ranking, @key_stretches)
pub live funding = fund(@urgent_first, @prices, @budget)

live has_typed = @before_typing is some(before) and before != @project
pub live can_undo = @history.can_undo() or @has_typed
pub live can_redo = @history.can_redo() and not @has_typed

// Every change goes through here, so that each is saved at once and can be undone.
pub fn change(make_change: pure fn(edit Project)) {
  if not @is_taking_key { end_typing() }
  before = @store.change(it => {
    unchanged = copy it
    make_change(edit it)
    unchanged
  })

  if not @is_taking_key and before != @project { @history.record(before) }
}

pub fn take_key(make_change: fn()) {
  if @before_typing is none { @before_typing = @project }
  @is_taking_key = true
  make_change()
  @is_taking_key = false
}

pub fn end_typing() {
  before = @before_typing.take() else return
  if before != @project { @history.record(before) }
}

fn hear_outside_change() {
  @outside_changes += 1

  // Undo mustn't erase what another tab has saved.
  @before_typing = none
  @history.clear()
}

pub fn replace(replacement: Project) { change(it => it = copy replacement) }

pub fn step_back() {
  end_typing()
  var restored = copy @project
  if @history.undo(edit restored) { @store.set(restored) }
}

pub fn step_forward() {
  end_typing()
  var restored = copy @project
  if @history.redo(edit restored) { @store.set(restored) }
}

pub fn today() -> time.Date {
  now = Clock.now()
  locale.local_date(now) else time.date(now)
}
