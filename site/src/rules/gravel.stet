// How much gravel a job takes.
import ./span { Span }
import ./strip { Strip }
import ./survey { Amount, Condition }

pub type Meters = Decimal(1)
pub type Width = Meters where 2.0 <= it <= 15.0, "Give a width from 2 to 15 m."
pub type Depth = Int where 50 <= it <= 300, "Give a depth from 50 to 300 mm."
pub type Thickness = Int where 10 <= it <= 200, "Give a thickness from 10 to 200 mm."
pub type Percent = Int where 0 <= it <= 100, "Give a percentage from 0 to 100."
pub type Load = Int where 1 <= it <= 30, "Give a load from 1 to 30 m³."

// New gravel brings the road back to `full_depth`, but a layer under `thinnest_layer` wouldn't
// bind. Both are in compacted millimeters. `allowance` is how much more it measures loose, and
// `tipper` is what one truck carries, in cubic meters.
pub data Gravelling {
  width: Width = 5.5,
  full_depth: Depth = 150,
  thinnest_layer: Thickness = 75,
  allowance: Percent = 25,
  tipper: Load = 7,
}

// What to have delivered, loose.
pub data Order { cubic_meters: Int, loads: Int }

// The layer to lay, in millimeters. Where the depth wasn't surveyed, none is assumed to be left.
pub fn Gravelling.layer_over(self, depth: Amount?) -> Int {
  claim result >= @thinnest_layer and result + (depth else 0) >= @full_depth
  claim result == @thinnest_layer or result + (depth else 0) == @full_depth

  max(@full_depth - (depth else 0), @thinnest_layer)
}

pub fn Gravelling.order(self, pieces: Strip<Condition>, job: Span) -> Order {
  @order_for(
    pieces.bands.sum(piece => piece.span.meters_shared(job) * @layer_over(piece.value.gravel))
  )
}

// Lengths are in meters, layers in millimeters, widths in tenths of a meter and the allowance in
// hundredths. So their product is exact, and this many of its units make a cubic meter.
const units_per_cubic_meter = 1000 * 10 * 100

// `side_area` is each piece's length times its layer, added up.
fn Gravelling.order_for(self, side_area: Int) -> Order {
  spec exact = side_area * @width.units * (100 + @allowance)

  // The order is never short, and is over by less than one cubic meter and less than one load.
  claim 0 <= result.cubic_meters * 1_000_000 - exact < 1_000_000
  claim 0 <= result.loads * @tipper - result.cubic_meters < @tipper

  cubic_meters = (side_area * @width.units * (100 + @allowance)).ceil_div(units_per_cubic_meter)
  Order { cubic_meters, loads: cubic_meters.ceil_div(@tipper) }
}
