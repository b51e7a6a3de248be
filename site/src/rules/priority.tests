import ./fixtures { job, reading }
import ./survey { Reading }

// Where each job starts, from the most urgent.
fn starts(jobs: [Item], readings: [Reading], key_stretches: [Span]) -> List<Int> {
  most_urgent_first(jobs, survey.cut(readings, 1000), usual_ranking, key_stretches)
    .map(it => Int(it.span.from))
}

test "one shared meter with a key stretch outranks the ranking, and touching it doesn't" {
  jobs = [job(:ditch_recutting, 0, 100), job(:light_grading, 100, 200), job(:new_gravel, 200, 300)]
  expect starts(jobs, [], []) == [0, 200, 100]
  expect starts(jobs, [], [Span { from: 100, to: 200 }]) == [100, 0, 200]
  expect starts(jobs, [], [Span { from: 100, to: 200 }, Span { from: 199, to: 201 }])
    == [200, 100, 0]
}

test "a treatment's jobs go by their worst reading, then by place, and those with none go last" {
  work = each(Treatment.all)
  jobs = [400, 300, 200, 100, 0].map(from => job(work, from, from + 100))
  (measure, fair, bad) = match work {
    :new_gravel => (Measure.gravel, 500, 0)
    :light_grading | :heavy_grading => (Measure.ruts, 0, 500)
    :ditch_cleaning | :ditch_recutting => (Measure.ditches, 0, 100)
  }

  readings = [reading(measure, 100, 400, fair), reading(measure, 399, 400, bad)]
  expect starts(jobs, readings, []) == [300, 100, 200, 0, 400]
  expect starts(jobs, readings + [reading(measure, 399, 400, fair, day: 2)], [])
    == [100, 200, 300, 0, 400]
}
