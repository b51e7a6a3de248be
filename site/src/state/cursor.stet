// The place on the road that the inspector describes.
import ../rules/span { Meter }
import ../rules/treatment { Layer }
import ./desk
import ./results

// The cursor follows the mouse over the diagram, and then goes back to where it was last pinned.
var pinned: Meter? = none
var hovered: Meter? = none

pub live meter = min(@hovered else @pinned else desk.road.length / 2, desk.road.length - 1)

pub fn hover(place: Meter?) { @hovered = place }

pub fn pin(place: Meter) { (@pinned, @hovered) = (place, none) }

// Every place where the readings or the work change, in order.
fn stops() -> List<Meter> {
  Layer.all.flat_map(layer => results.plan.spots(layer).bands.map(band => band.span.from)).sorted()
}

pub fn step_forward() { pin(stops().first_where(stop => stop > @meter) else return) }

pub fn step_back() { pin(stops().last_where(stop => stop < @meter) else return) }
