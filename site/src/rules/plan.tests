import ./fixtures { bridge, choose, minimum, reading }

fn describe(jobs: [Job]) -> List<Text> {
  jobs.map(job => "{job.treatment.label} {job.span.from}-{job.span.to}")
}

test "overlapping readings become a few jobs on each layer" {
  readings = [
    reading(:gravel, 0, 900, 100),
    reading(:gravel, 100, 200, 30),
    reading(:gravel, 250, 400, 45),
    reading(:ruts, 0, 1000, 10),
    reading(:ruts, 350, 450, 40),
    reading(:ditches, 150, 300, 80),
  ]

  clauses = [
    choose(:new_gravel, :gravel, :under, 50),
    choose(:light_grading, :ruts, :at_least, 25),
    choose(:ditch_cleaning, :ditches, :at_least, 30),
    bridge(:new_gravel, 50),
    minimum(:light_grading, 200),
    minimum(:ditch_cleaning, 500),
  ]

  plan = Plan(readings, 1000, clauses, 0)
  expect describe(plan.jobs(:surface)) == ["New gravel 100-400", "Light grading 400-600"]
  expect describe(plan.jobs(:drainage)) == ["Ditch cleaning 150-300"]
  expect plan.unknown(:surface) == [Span { from: 900, to: 1000 }]
}

test "a road with no readings has no jobs" {
  plan = Plan([], 1000, [choose(:new_gravel, :gravel, :under, 500), minimum(:new_gravel, 100)], 0)
  expect Layer.all.all(layer => plan.jobs(layer).is_empty())
}
