// The project that's open, and the plan that follows from it.
import storage
import ../rules/example { example_project }
import ../rules/plan { Plan }
import ../rules/work_list

live store = storage.slot("gravel-road", example_project())

pub live project = @store.value
pub live road = @project.road
pub live readings = @project.readings
pub live clauses = @project.clauses
pub live gravelling = @project.gravelling
pub live plan = Plan(@readings, @road.length, @clauses)
pub live jobs = work_list.list(@plan, @clauses, @gravelling)
