// A slow model of the whole plan, from readings to the work list. It follows the README one meter
// at a time, and calls nothing in the planner.
import ./clauses { Clause, Test }
import ./gravel { Gravelling, Order }
import ./project { Project }
import ./slow_joining {
  bridge_slowly, fold_slowly, heaviest_first, lengthen_slowly, letter_for, share_slowly,
}
import ./span { Span }
import ./survey { Measure, Reading }
import ./treatment { Layer, Treatment }
import ./work_list { Item }

// The latest reading counts, and of those the worst.
pub fn amount_at(readings: [Reading], measure: Measure, meter: Int) -> Int? {
  here = readings.filter(it => it.measure == measure and it.span.from <= meter < it.span.to)
  latest = try here.map(it => it.date).max()
  amounts = here.filter(it => it.date == latest).map(it => Int(it.amount))
  if measure == :gravel { amounts.min() } else { amounts.max() }
}

// The heaviest treatment that's called for, supposing that tests with no reading all pass or all
// fail.
fn need_at(project: Project, layer: Layer, meter: Int, if_missing: Bool) -> Treatment? {
  heaviest_first(layer).first_where(work => project.clauses.any(clause => {
    :choose(tests) = clause.effect else return false
    clause.is_on and clause.treatment == work and tests.all(test => {
      amount = amount_at(project.readings, test.measure, meter) else return if_missing
      (amount < test.amount) == (test.comparison == :under)
    })
  }))
}

fn is_surveyed(project: Project, layer: Layer, meter: Int) -> Bool {
  own: List<Measure> = if layer == :surface { [:gravel, :ruts] } else { [:ditches] }
  own.all(measure => amount_at(project.readings, measure, meter) is not none)
    and need_at(project, layer, meter, true) == need_at(project, layer, meter, false)
}

// Draws a layer before any joining.
fn needs(project: Project, layer: Layer) -> List<u8> {
  List.filled_by(project.road.length, meter => match need_at(project, layer, meter, false) {
    some(work) => letter_for(work)
    none => if is_surveyed(project, layer, meter) { u8('.') } else { u8('?') }
  })
}

// The longest gap and the minimum job.
fn lengths_for(clauses: [Clause], work: Treatment) -> (Int, Int) {
  effects = clauses.filter(it => it.is_on and it.treatment == work).map(it => it.effect)
  gaps = effects.map(it => if it is :bridge(gap) { Int(gap) } else { 0 })
  minimums = effects.map(it => if it is :minimum(length) { Int(length) } else { 0 })
  (gaps.max() else 0, minimums.max() else 0)
}

type Pass = bridge | share | lengthen

// Draws a layer after joining, and says which kind of pass last changed each meter.
fn joined(project: Project, layer: Layer) -> (List<u8>, List<Pass?>) {
  var road = needs(project, layer)
  var added_by = List<Pass?>.filled(road.size, none)
  for work in heaviest_first(layer) {
    (gap, minimum) = lengths_for(project.clauses, work)
    for pass in [Pass.bridge, :share, :lengthen, :bridge] {
      after = match pass {
        :bridge => bridge_slowly(road, letter_for(work), gap)
        :share => share_slowly(road, letter_for(work), minimum)
        :lengthen => lengthen_slowly(road, letter_for(work), minimum)
      }

      for meter in 0..road.size {
        if after[meter] != road[meter] { added_by[meter] = pass }
      }

      road = after
    }
  }

  (road, added_by)
}

fn runs_of(road: [u8], letter: u8) -> List<Span> {
  var runs = List<Span>()
  for meter in 0..road.size {
    if road[meter] != letter { continue }
    is_new = meter == 0 or road[meter - 1] != letter
    from = if is_new { meter } else { runs.remove(runs.size - 1).from }
    runs.push(Span { from, to: meter + 1 })
  }

  runs
}

fn order_for(project: Project, meters: [Int]) -> Order {
  Gravelling { width, full_depth, thinnest_layer, allowance, tipper } = project.gravelling
  millionths = meters.sum(meter => {
    depth = amount_at(project.readings, :gravel, meter) else 0
    max(full_depth - depth, thinnest_layer) * width.units * (100 + allowance)
  })

  cubic_meters = (millionths + 999_999) / 1_000_000
  Order { cubic_meters, loads: (cubic_meters + tipper - 1) / tipper }
}

pub fn list_slowly(project: Project) -> List<Item> {
  var items = List<Item>()
  for (layer, initial) in [(Layer.surface, "S"), (Layer.drainage, "D")] {
    (unfolded, added_by) = joined(project, layer)
    road = fold_slowly(unfolded, project.fold_limit)
    jobs = heaviest_first(layer)
      .flat_map(work => runs_of(road, letter_for(work)).map(run => (work, run)))
    for i, (treatment, span) in jobs.sorted_by(((_, run)) => run.from) {
      meters = List.filled_by(span.to - span.from, offset => span.from + offset)
      own = meters.filter(meter => road[meter] == unfolded[meter])
      items.push(Item {
        name: "{initial}{i + 1}",
        treatment,
        span,
        bridged: own.count(meter => added_by[meter] == :bridge),
        lengthened: own.count(meter => added_by[meter] is some(:share | :lengthen)),
        folded: meters.size - own.size,
        partly_surveyed: meters.count(meter => not is_surveyed(project, layer, meter)),
        is_short: meters.size < lengths_for(project.clauses, treatment).1,
        gravel: if treatment == :new_gravel { order_for(project, meters) } else { none },
      })
    }
  }

  items.sorted_by(it => it.span.from)
}

pub fn unknown_slowly(project: Project, layer: Layer) -> List<Span> {
  runs_of(needs(project, layer), '?')
}

// The meters that a bridging or minimum clause added, whether or not they were folded afterwards.
pub fn added_slowly(project: Project, clause: Clause) -> List<Span> {
  (gap, minimum) = lengths_for(project.clauses, clause.treatment)
  passes: List<Pass?> = match clause.effect {
    :bridge(length) if clause.is_on and length == gap => [Pass.bridge]
    :minimum(length) if clause.is_on and length == minimum => [Pass.share, Pass.lengthen]
    else => []
  }

  (road, added_by) = joined(project, clause.treatment.layer)
  added = List.filled_by(road.size, meter => if passes.has(added_by[meter]) {
    road[meter]
  } else {
    u8('.')
  })

  runs_of(added, letter_for(clause.treatment))
}
