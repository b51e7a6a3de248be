// How much gravel a job takes.
import ./span { Span }
import ./strip { Strip }
import ./survey { Amount, Condition }
import ./terms { is_right_order, layer_needed }

pub type Tenths = Decimal(1)
pub type Width = Tenths where 2.0 <= it <= 15.0
pub type Depth = Int where 50 <= it <= 300
pub type Thickness = Int where 10 <= it <= 200
pub type Percent = Int where 0 <= it <= 100
pub type Load = Int where 1 <= it <= 30

// New gravel brings the road back to `full_depth`, but a layer under `thinnest_layer` wouldn't
// bind. Both are in compacted millimeters. `allowance` is how much more it measures loose, and
// `tipper` is what one truck carries, in cubic meters.
pub data Gravelling {
  width: Width = 5.5,
  full_depth: Depth = 150,
  thinnest_layer: Thickness = 75,
  allowance: Percent = 25,
  tipper: Load = 7,
}

// What to have delivered, loose.
pub data Order { cubic_meters: Int, loads: Int }

// The layer to lay, in millimeters. Where the depth wasn't surveyed, none is assumed to be left.
pub fn Gravelling.layer_over(self, depth: Amount?) -> Int {
  claim result >= @thinnest_layer and result + (depth else 0) >= @full_depth
  claim result == @thinnest_layer or result + (depth else 0) == @full_depth

  max(@full_depth - (depth else 0), @thinnest_layer)
}

pub fn Gravelling.order(self, pieces: Strip<Condition>, job: Span) -> Order {
  claim if job.to <= pieces.length { is_right_order(result, self, @layers_along(pieces, job)) }

  @order_for(pieces.total(job, condition => @layer_over(condition.gravel)))
}

// The layer that each meter of a job needs, added up one meter at a time.
pub spec fn Gravelling.layers_along(self, pieces: Strip<Condition>, job: Span) -> Int {
  range_list(job.from, job.to).sum(meter => layer_needed(self, pieces.at(meter) else Condition {}))
}

// Lengths are in meters, layers in millimeters, widths in tenths of a meter and the allowance in
// hundredths. So their product is exact, and this many of its units make a cubic meter.
const units_per_cubic_meter = 1000 * 10 * 100

// `side_area` is each piece's length times its layer, added up.
fn Gravelling.order_for(self, side_area: Int) -> Order {
  claim is_right_order(result, self, side_area)

  cubic_meters = (side_area * @width.units * (100 + @allowance)).ceil_div(units_per_cubic_meter)
  Order { cubic_meters, loads: cubic_meters.ceil_div(@tipper) }
}
