// The road that a first visit shows. Its places, readings, limits and prices are made up.
import json
import time
import ./clauses { Clause, Comparison, Test }
import ./gravel { Gravelling }
import ./prices { Prices, Rate }
import ./project { Landmark, Project, Road }
import ./span { Meter, Span }
import ./survey { Amount, Measure, Reading }
import ./treatment { Treatment }

pub fn example_project() -> Project {
  landmarks = [
    Landmark { at: 0, name: "Junction" },
    Landmark { at: 1900, name: "Primary school" },
    Landmark { at: 4050, name: "River drift" },
    Landmark { at: 5400, name: "Market" },
    Landmark { at: 7300, name: "Dispensary" },
  ]

  Project {
    road: Road { name: "Kwa Mutiso – Kalembwa (example)", length: 8400, landmarks },
    gravelling: Gravelling {},
    readings: gravel_survey() + rut_survey() + ditch_survey(),
    clauses: example_clauses(),
    prices: Prices {
      rates: Map.of(Treatment.all, work => (work, example_rate(work))),
      gravel: 1500,
    },
    budget: 1_800_000,
  }
}

table example_rate(work: Treatment) -> Rate {
  :light_grading   => 40
  :heavy_grading   => 120
  :new_gravel      => 200
  :ditch_cleaning  => 60
  :ditch_recutting => 250
}

fn example_clauses() -> List<Clause> {
  [
    choose(:new_gravel, [compare(:gravel, :under, 50)]),
    choose(:heavy_grading, [compare(:ruts, :at_least, 50)]),
    choose(:heavy_grading, [compare(:ruts, :at_least, 30), compare(:ditches, :at_least, 70)]),
    choose(:light_grading, [compare(:ruts, :at_least, 25)]),
    choose(:ditch_recutting, [compare(:ditches, :at_least, 75)]),
    choose(:ditch_cleaning, [compare(:ditches, :at_least, 30)]),
    Clause { treatment: :new_gravel, effect: :bridge(100) },
    Clause { treatment: :light_grading, effect: :bridge(100) },
    Clause { treatment: :ditch_cleaning, effect: :bridge(100) },
    Clause { treatment: :new_gravel, effect: :minimum(300) },
    Clause { treatment: :heavy_grading, effect: :minimum(200) },
    Clause { treatment: :light_grading, effect: :minimum(250) },
    Clause { treatment: :ditch_cleaning, effect: :minimum(200) },
  ]
}

fn choose(treatment: Treatment, tests: clauses.Tests) -> Clause {
  Clause { treatment, effect: :choose(tests) }
}

fn compare(measure: Measure, comparison: Comparison, amount: Amount) -> Test {
  Test { measure, comparison, amount }
}

fn gravel_survey() -> List<Reading> {
  walk(:gravel, "2026-10-12", 0, [(450, 120), (900, 95), (1150, 40), (1240, 65), (1600, 30)])
    + walk(:gravel, "2026-10-12", 1600, [(2200, 85), (2900, 110), (3400, 70), (3500, 35)])
    + walk(:gravel, "2026-10-12", 3500, [(3900, 60), (4500, 100)])
    + walk(:gravel, "2026-10-13", 5100, [(5700, 130), (6200, 80), (6450, 45), (6520, 55)])
    + walk(:gravel, "2026-10-13", 6520, [(6900, 20), (7500, 75)])
    + walk(:gravel, "2026-10-13", 7900, [(8400, 105)])
}

// The last two stretches were walked again after the short rains.
fn rut_survey() -> List<Reading> {
  walk(:ruts, "2026-10-14", 0, [(300, 10), (520, 30), (600, 20), (820, 35), (1300, 45)])
    + walk(:ruts, "2026-10-14", 1300, [(1750, 60), (2050, 15), (2130, 35), (2650, 10), (2850, 55)])
    + walk(:ruts, "2026-10-14", 2850, [(2930, 30), (3150, 65), (3700, 20), (4600, 12)])
    + walk(:ruts, "2026-10-15", 5000, [(5350, 15), (6100, 18), (7000, 50), (7400, 20)])
    + walk(:ruts, "2026-10-15", 7400, [(7800, 40), (8400, 12)])
    + walk(:ruts, "2026-12-09", 3800, [(4250, 70)])
    + walk(:ruts, "2026-12-09", 5450, [(5750, 35)])
}

fn ditch_survey() -> List<Reading> {
  walk(:ditches, "2026-10-20", 0, [(700, 10), (1000, 40), (1080, 20), (1500, 50), (2500, 5)])
    + walk(:ditches, "2026-10-20", 2500, [(2800, 45), (3300, 80), (4400, 15)])
    + walk(:ditches, "2026-10-21", 5000, [(5800, 10), (5860, 60), (6600, 20), (7100, 90)])
    + walk(:ditches, "2026-10-21", 7100, [(7200, 25), (7450, 35), (8100, 10)])
}

// Readings that follow one another from `start`. Each step says where one ends, and its amount.
fn walk(measure: Measure, day: Str, start: Meter, steps: [(Meter, Amount)]) -> List<Reading> {
  date = time.Date.parse(day) else panic("the example has a bad date")
  var readings = List<Reading>()
  var from = start
  for (to, amount) in steps {
    readings.push(Reading { measure, span: Span { from, to }, amount, date })
    from = to
  }

  readings
}

test "the example reads back as it was saved" {
  expect json.try_decode<Project>(json.encode(example_project())) == example_project()
}
