// The jobs as a supervisor hands them out, each with a name, its quantities and its warnings.
import ./clauses { Clause, minimum_length }
import ./gravel { Gravelling, Order }
import ./plan { Job, Plan }
import ./span { Span }
import ./strip { Strip }
import ./treatment { Layer, Treatment }

// The surface's jobs are named S1, S2 and so on along the road, and the drainage's D1, D2.
// `bridged`, `lengthened` and `folded` are the meters that joining added, and `partly_surveyed`
// those where a missing reading may call for more. A job that `is_short` had no room to reach its
// minimum.
pub data Item {
  key name: Text,
  treatment: Treatment,
  span: Span,
  bridged: Int,
  lengthened: Int,
  folded: Int,
  partly_surveyed: Int,
  is_short: Bool,
  gravel: Order?,
}

pub spec fn Item.job(self) -> Job { Job { span: @span, treatment: @treatment } }

// New gravel has the order for its own stretch, and other work has none.
pub spec fn Item.is_ordered_for(self, plan: Plan, gravelling: Gravelling) -> Bool {
  if @treatment == :new_gravel {
    @gravel == gravelling.order(plan.pieces, @span)
  } else {
    @gravel is none
  }
}

// Lists the jobs of both layers in the order that they start.
pub fn list(plan: Plan, clauses: [Clause], gravelling: Gravelling) -> List<Item> {
  claim never panics
  claim terminates

  // Each of the plan's jobs is listed once, in order, and nothing else is.
  claim every layer: Layer {
    every job in plan.jobs(layer) {
      any it in result { it.job() == job }
    }
  }

  claim every it in result { plan.jobs(it.treatment.layer).has(it.job()) }
  claim every j in 0..result.size {
    every i in 0..j { are_apart(result[i], result[j]) }
  }

  claim every i in 1..result.size { result[i - 1].span.from <= result[i].span.from }
  claim every it in result { it.is_ordered_for(plan, gravelling) }

  items =
    items_on(:surface, plan, clauses, gravelling) + items_on(:drainage, plan, clauses, gravelling)
  items.sorted_by(it => it.span.from)
}

pub spec fn are_apart(a: Item, b: Item) -> Bool {
  a.treatment.layer != b.treatment.layer or a.span.to <= b.span.from or b.span.to <= a.span.from
}

fn items_on(layer: Layer, plan: Plan, clauses: [Clause], gravelling: Gravelling) -> List<Item> {
  claim result.size == plan.jobs(layer).size
  claim every i, job in plan.jobs(layer) { result[i].job() == job }
  claim every it in result { it.is_ordered_for(plan, gravelling) }

  // This has far fewer bands than the spots do, so it's quicker to measure for each job.
  folds = plan.spots(layer).map(spot => spot.reason == :folded)
  var items = List<Item>()
  for i, job in plan.jobs(layer) {
    items.push(item("{layer.label.first_bytes(1)}{i + 1}", job, plan, folds, clauses, gravelling))
  }

  items
}

fn item(
  name: Str,
  job: Job,
  plan: Plan,
  folds: Strip<Bool>,
  clauses: [Clause],
  gravelling: Gravelling,
) -> Item {
  spots = plan.spots(job.treatment.layer)
  Item {
    name,
    treatment: job.treatment,
    span: job.span,
    bridged: spots.meters_where(spot => spot.reason == :bridged, within: job.span),
    lengthened: spots.meters_where(spot => spot.reason == :lengthened, within: job.span),
    folded: folds.meters_where(is_folded => is_folded, within: job.span),
    partly_surveyed: spots.meters_where(spot => not spot.verdict.is_surveyed, within: job.span),
    is_short: job.span.length() < minimum_length(clauses, job.treatment),
    gravel: if job.treatment == :new_gravel {
      gravelling.order(plan.pieces, job.span)
    } else {
      none
    },
  }
}

// Each job is ordered for by itself, so the total is the sum of the list's rounded figures.
pub fn total_gravel(items: [Item]) -> Order {
  claim result.cubic_meters == items.sum(it => it.gravel?.cubic_meters else 0)
  claim result.loads == items.sum(it => it.gravel?.loads else 0)

  orders = items.filter_map(it => it.gravel)
  Order { cubic_meters: orders.sum(it => it.cubic_meters), loads: orders.sum(it => it.loads) }
}

pub fn total_length(items: [Item]) -> Int { items.sum(it => it.span.length()) }
