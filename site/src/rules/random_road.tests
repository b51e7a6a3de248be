// Short roads for tests to generate. Readings placed at random would leave most of a road unknown,
// so each measure is walked from end to end, out of step with the others and with a few holes.
import random { Rng }
import ./clauses { Clause, Comparison, Test, Tests }
import ./fixtures { bridge, choose, minimum, reading }
import ./gravel { Gravelling }
import ./project { Project, Road }
import ./survey { Amount, Measure, Reading }
import ./treatment { Treatment }

// Readings and limits are drawn from the same few amounts, so that they often tie.
const amounts: List<Amount> = [0, 10, 24, 25, 30, 49, 50, 75, 100]

pub fn random_project(seed: u64, gravelling: Gravelling) -> Project {
  var rng = random.new(seed)
  length = 1 + rng.below(120)
  var readings = Measure.all.flat_map(measure => random_walk(edit rng, measure, length))
  for _ in 0..rng.below(6) {
    from = rng.below(length)
    readings.push(random_reading(edit rng, pick(edit rng, Measure.all), from, length))
  }

  var clauses: List<Clause> = [
    choose(:new_gravel, :gravel, :under, 25),
    choose(:heavy_grading, :ruts, :at_least, 75),
    choose(:light_grading, :ruts, :at_least, 49),
    choose(:ditch_recutting, :ditches, :at_least, 100),
    choose(:ditch_cleaning, :ditches, :at_least, 50),
  ]

  for work in Treatment.all {
    clauses += [bridge(work, rng.below(12)), minimum(work, rng.below(16))]
  }

  clauses.retain(_ => rng.below(8) > 0)
  for _ in 0..rng.below(6) { clauses.push(random_clause(edit rng)) }

  rng.shuffle(edit readings)
  rng.shuffle(edit clauses)
  Project { road: Road { name: "Random road", length }, gravelling, readings, clauses }
}

// The figure is about as long as the generated jobs are, and is sometimes 0.
pub fn with_folding(project: Project, seed: u64) -> Project {
  Project { ..project, fold_limit: Int(seed % 24) }
}

// The figures are small, so that the money left often just covers a job or just fails to.
pub fn random_priced_project(seed: u64) -> Project {
  var rng = random.new(~seed)
  var project = with_folding(random_project(seed, Gravelling {}), seed)
  for work in Treatment.all {
    if rng.below(8) > 0 { project.prices.rates[work] = rng.below(4) }
  }

  if rng.below(8) > 0 { project.prices.gravel = rng.below(3) }
  if rng.below(12) > 0 { project.budget = rng.below(project.road.length * 3) }
  var ranking: List<Treatment> = Treatment.all
  rng.shuffle(edit ranking)
  project.ranking = ranking
  for _ in 0..rng.below(4) {
    from = rng.below(project.road.length)
    project.key_stretches.push(random_reading(edit rng, :ruts, from, project.road.length).span)
  }

  project
}

fn pick<T: Copy + Owned>(edit rng: Rng, choices: [T]) -> T { choices[rng.below(choices.size)] }

fn random_walk(edit rng: Rng, measure: Measure, length: Int) -> List<Reading> {
  var readings = List<Reading>(), from = 0
  while from < length {
    next = random_reading(edit rng, measure, from, length)
    from = next.span.to
    if rng.below(7) > 0 { readings.push(next) }
  }

  readings
}

fn random_reading(edit rng: Rng, measure: Measure, from: Int, length: Int) -> Reading {
  to = min(from + 1 + rng.below(12), length)
  reading(measure, from, to, pick(edit rng, amounts), day: 1 + rng.below(3))
}

fn random_clause(edit rng: Rng) -> Clause {
  treatment = pick(edit rng, Treatment.all)
  clause = match rng.below(6) {
    0 => bridge(treatment, rng.below(12))
    1 => minimum(treatment, rng.below(16))
    else => Clause { treatment, effect: :choose([random_test(edit rng), random_test(edit rng)]) }
  }

  Clause { ..clause, is_on: rng.below(3) > 0 }
}

fn random_test(edit rng: Rng) -> Test {
  Test {
    measure: pick(edit rng, Measure.all),
    comparison: pick(edit rng, Comparison.all),
    amount: pick(edit rng, amounts),
  }
}
