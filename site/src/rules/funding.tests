import ./fixtures { job }
import ./plan { Plan }
import ./prices { Rate }
import ./priority { most_urgent_first }
import ./random_road { random_priced_project }
import ./slow_funding { Answer, fund_slowly }
import ./treatment { Treatment }

// Every job here costs a shilling a meter.
fn outcome(jobs: [Item], budget: Budget) -> (Text, Int?) {
  funding = fund(jobs, Prices { rates: Map.of(Treatment.all, work => (work, Rate(1))) }, budget)
  (funding.lines.filter_map(line => line.status?.label).join(", "), funding.left)
}

test "a ditch beside two jobs of gravel is paid for once" {
  jobs = [job(:new_gravel, 0, 10), job(:new_gravel, 20, 30), job(:ditch_cleaning, 9, 21)]
  expect outcome(jobs, 32) == ("Funded, Funded, Funded", 0)
}

test "gravel takes all of its drains or none, and then they keep their own turns" {
  jobs = [
    job(:new_gravel, 10, 20), job(:light_grading, 20, 35), job(:ditch_cleaning, 0, 11),
    job(:ditch_recutting, 19, 22),
  ]
  expect outcome(jobs, 24) == ("Funded, Waiting, Funded, Funded", 0)
  expect outcome(jobs, 23) == ("Waiting for drainage, Funded, Waiting, Funded", 5)
  expect outcome(jobs, 10) == ("Waiting for drainage, Waiting, Waiting, Funded", 7)
  expect outcome(jobs, 9) == ("Waiting, Waiting, Waiting, Funded", 6)
  expect outcome([], 9) == ("", 9)
}

test "priorities, costs and statuses are those of the slow model" (seed: u64) {
  set_time_limit(120s)

  project = random_priced_project(seed)
  plan = Plan(project.readings, project.road.length, project.clauses, project.fold_limit)
  jobs = work_list.list(plan, project.clauses, project.gravelling)
  urgent = most_urgent_first(jobs, plan.pieces, project.ranking, project.key_stretches)
  answers = fund(urgent, project.prices, project.budget).lines.map(it => Answer {
    name: it.job.name,
    priority: it.priority,
    cost: it.cost,
    status: it.status?.label else "",
  })

  expect answers == fund_slowly(project).sorted_by(it => it.priority)
}
