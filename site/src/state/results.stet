// All that's worked out from the open project. Each step reads only the parts that it needs, so a
// change to the budget doesn't plan the road again.
import ../rules/funding { fund }
import ../rules/plan { Plan }
import ../rules/priority { most_urgent_first }
import ../rules/work_list
import ./desk

pub live plan = Plan(desk.readings, desk.road.length, desk.clauses, desk.fold_limit)
pub live jobs = work_list.list(@plan, desk.clauses, desk.gravelling)
live urgent_first = most_urgent_first(@jobs, @plan.pieces, desk.ranking, desk.key_stretches)
pub live funding = fund(@urgent_first, desk.prices, desk.budget)
