// The jobs as a supervisor hands them out, each with a name, its quantities and its warnings.
import ./clauses { Clause, minimum_length }
import ./gravel { Gravelling, Order }
import ./plan { Job, Plan }
import ./span { Span }
import ./treatment { Layer, Treatment }

// The surface's jobs are named S1, S2 and so on along the road, and the drainage's D1, D2.
// `bridged` and `lengthened` are the meters that joining added, and `partly_surveyed` those where a
// missing reading may call for more. A job that `is_short` had no room to reach its minimum.
pub data Item {
  key name: Text,
  treatment: Treatment,
  span: Span,
  bridged: Int,
  lengthened: Int,
  partly_surveyed: Int,
  is_short: Bool,
  gravel: Order?,
}

// Lists the jobs of both layers in the order that they start.
pub fn list(plan: Plan, clauses: [Clause], gravelling: Gravelling) -> List<Item> {
  var items = List<Item>()
  for layer in Layer.all {
    for i, job in plan.jobs(layer) {
      items.push(item("{layer.label.first_bytes(1)}{i + 1}", job, plan, clauses, gravelling))
    }
  }

  items.sorted_by(it => it.span.from)
}

fn item(name: Str, job: Job, plan: Plan, clauses: [Clause], gravelling: Gravelling) -> Item {
  spots = plan.spots(job.treatment.layer)
  Item {
    name,
    treatment: job.treatment,
    span: job.span,
    bridged: spots.meters_where(spot => spot.reason == :bridged, within: job.span),
    lengthened: spots.meters_where(spot => spot.reason == :lengthened, within: job.span),
    partly_surveyed: spots.meters_where(spot => not spot.verdict.is_surveyed, within: job.span),
    is_short: job.span.length() < minimum_length(clauses, job.treatment),
    gravel: if job.treatment == :new_gravel {
      gravelling.order(plan.pieces, job.span)
    } else {
      none
    },
  }
}

// Each job is ordered for by itself, so the total is the sum of the list's rounded figures.
pub fn total_gravel(items: [Item]) -> Order {
  orders = items.filter_map(it => it.gravel)
  Order { cubic_meters: orders.sum(it => it.cubic_meters), loads: orders.sum(it => it.loads) }
}

pub fn total_length(items: [Item]) -> Int { items.sum(it => it.span.length()) }
