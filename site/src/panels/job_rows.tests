import ../rules/gravel { Gravelling }
import ../rules/random_road { random_project }
import ../rules/slow_plan { list_slowly, unknown_slowly }

test "the download has each of the slow model's jobs and unknown stretches" (seed: u64) {
  project = random_project(seed, Gravelling {})
  var expected = List<Text>()
  for job in list_slowly(project) {
    (from, to) = (job.span.from, job.span.to)
    gravel = if job.gravel is some(order) { "{order.cubic_meters}|{order.loads}" } else { "|" }
    expected.push("{job.name}|{job.treatment.label}|{from}|{to}|{to - from}|{gravel}")
  }

  for (layer, label) in [(Layer.surface, "Surface unknown"), (Layer.drainage, "Drainage unknown")] {
    for gap in unknown_slowly(project, layer) {
      expected.push("|{label}|{gap.from}|{gap.to}|{gap.to - gap.from}||")
    }
  }

  plan = Plan(project.readings, project.road.length, project.clauses)
  jobs = work_list.list(plan, project.clauses, project.gravelling)
  rows = csv.rows(to_csv(jobs.map(row), plan), ',')[1..]
  expect rows.map(cells => cells[..7].join("|")) == expected

  // A warning isn't lost, even if it's about one meter.
  for i, job in jobs {
    expect rows[i][7].contains("only partly surveyed") == (job.partly_surveyed > 0)
    expect rows[i][7].contains("No room") == job.is_short
  }

  // The page's no-break spaces stay on the page.
  expect rows.all(cells => not cells[7].contains("\u{a0}"))
}
