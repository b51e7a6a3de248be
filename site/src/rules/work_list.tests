import ./fixtures { bridge, choose, minimum, reading }
import ./project { Project }
import ./random_road { random_project, with_folding }
import ./slow_plan { list_slowly, unknown_slowly }

fn items() -> List<Item> {
  readings = [
    reading(:gravel, 0, 1000, 100),
    reading(:gravel, 200, 300, 30),
    reading(:gravel, 340, 400, 40),
    reading(:gravel, 900, 1000, 0),
    reading(:ruts, 0, 950, 10),
    reading(:ditches, 50, 120, 80),
  ]

  clauses = [
    choose(:new_gravel, :gravel, :under, 50),
    choose(:ditch_cleaning, :ditches, :at_least, 30),
    bridge(:new_gravel, 50),
    minimum(:new_gravel, 200),
    minimum(:ditch_cleaning, 100),
  ]

  list(Plan(readings, 1000, clauses, 0), clauses, Gravelling { width: 5.0, allowance: 0 })
}

test "jobs are named by layer, and listed along the road" {
  expect items().map(it => "{it.name} {it.span.from}-{it.span.to}")
    == ["D1 50-120", "S1 200-400", "S2 800-1000"]
}

test "a job says what was added to it, and what's wrong with it" {
  expect items().map(it => (it.bridged, it.lengthened, it.partly_surveyed, it.is_short))
    == [(0, 0, 0, true), (40, 0, 0, false), (0, 100, 50, false)]
}

test "only new gravel has a quantity, and the total adds up the list" {
  // S1 is 5 m × (100 × 0.12 + 40 × 0.075 + 60 × 0.11) = 108, and S2 is 5 m × (7.5 + 15) = 112.5.
  expect items().map(it => it.gravel?.cubic_meters) == [none, some(108), some(113)]
  expect total_gravel(items()) == Order { cubic_meters: 221, loads: 16 + 17 }
  expect total_length(items()) == 470
}

fn with_and_without_folding(seed: u64, gravelling: Gravelling) -> List<Project> {
  project = random_project(seed, gravelling)
  [project, with_folding(project, seed)]
}

test "the list and the unknown stretches agree with the slow model" (
  seed: u64,
  gravelling: Gravelling,
) {
  for project in with_and_without_folding(seed, gravelling) {
    plan = Plan(project.readings, project.road.length, project.clauses, project.fold_limit)
    expect list(plan, project.clauses, gravelling) == list_slowly(project)
    for layer in Layer.all { expect plan.unknown(layer) == unknown_slowly(project, layer) }
  }
}

test "the generated roads have every kind of job and note" {
  jobs = List
    .filled_by(100, seed => list_slowly(random_project(u64(seed), Gravelling {})))
    .flat_map(it => it)
  for treatment in Treatment.all {
    theirs = jobs.filter(it => it.treatment == treatment)
    expect theirs.any(it => it.bridged > 0) and theirs.any(it => it.lengthened > 0)
    expect theirs.any(it => it.partly_surveyed > 0) and theirs.any(it => it.is_short)
  }
}

test "the generated roads fold jobs into each treatment that has a lighter one" {
  jobs = List
    .filled_by(100, seed => with_folding(random_project(u64(seed), Gravelling {}), u64(seed)))
    .flat_map(list_slowly)
  for treatment in Treatment.all {
    expect jobs.any(it => it.treatment == treatment and it.folded > 0) == (treatment.weight > 1)
  }
}

test "a job is left short only between unknown road, heavier work or the road's ends" (seed: u64) {
  for project in with_and_without_folding(seed, Gravelling {}) {
    plan = Plan(project.readings, project.road.length, project.clauses, project.fold_limit)
    for job in list(plan, project.clauses, Gravelling {}).filter(it => it.is_short) {
      for beside in [job.span.from - 1, job.span.to] {
        spot = plan.spots(job.treatment.layer).at(beside) else continue
        expect spot.verdict.is_unknown() or (spot.work?.weight else 0) > job.treatment.weight
      }
    }
  }
}
