import ../rules/priority { most_urgent_first }
import ../rules/random_road { random_priced_project }
import ../rules/slow_funding { fund_slowly }
import ../rules/slow_plan { list_slowly, unknown_slowly }

test "the download has each of the slow model's jobs and unknown stretches" (seed: u64) {
  set_time_limit(120s)

  project = random_priced_project(seed)
  var expected = List<Text>()
  for job in list_slowly(project) {
    (from, to) = (job.span.from, job.span.to)
    gravel = if job.gravel is some(order) { "{order.cubic_meters}|{order.loads}" } else { "|" }
    expected.push("{job.name}|{job.treatment.label}|{from}|{to}|{to - from}|{gravel}")
  }

  for (layer, label) in [(Layer.surface, "Surface unknown"), (Layer.drainage, "Drainage unknown")] {
    for gap in unknown_slowly(project, layer) {
      expected.push("|{label}|{gap.from}|{gap.to}|{gap.to - gap.from}||")
    }
  }

  plan = Plan(project.readings, project.road.length, project.clauses, project.fold_limit)
  jobs = work_list.list(plan, project.clauses, project.gravelling)
  urgent = most_urgent_first(jobs, plan.pieces, project.ranking, project.key_stretches)
  funded = funding.fund(urgent, project.prices, project.budget)
  rows = csv.rows(to_csv(along_the_road(funded), plan), ',')[1..]
  expect rows.map(cells => cells[..7].join("|")) == expected
  expect rows[..jobs.size].map(cells => cells[8..].join("|"))
    == fund_slowly(project).map(it => "{it.priority}|{it.cost.map(n => "{n}") else ""}|{it.status}")
  expect rows[jobs.size..].all(cells => cells[8..] == ["", "", ""])

  // A warning isn't lost, even if it's about one meter.
  for i, job in jobs {
    expect rows[i][7].contains("only partly surveyed") == (job.partly_surveyed > 0)
    expect rows[i][7].contains("No room") == job.is_short
    expect rows[i][7].contains("Folds in {job.folded} m.") == (job.folded > 0)
  }

  // The page's no-break spaces stay on the page.
  expect rows.all(cells => not cells[7].contains("\u{a0}"))
}
