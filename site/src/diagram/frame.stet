// Where things go in the diagram, whose frame shows one span of the road.
import ../rules/span { Meter, Span }

pub const narrowest = 50
const longest_printed = 5000

// Returns the frame that's nearest to the one asked for, on the road and wide enough to draw.
pub fn fit(from: Int, to: Int, road: Span) -> Span {
  claim road.contains(result) and result.length() >= min(narrowest, road.length())
  claim if road.from <= from and to <= road.to and to - from >= narrowest {
    result.from == from and result.to == to
  }

  length = min(max(to - from, narrowest), road.length())
  start = from.clamp(road.from, road.to - length)
  Span { from: start, to: start + length }
}

// The frames that a road is printed in. They're of about equal length, so that the last isn't a
// scrap, and they meet at whole hundreds of meters.
pub fn printed_frames(road_length: Meter) -> List<Span> {
  require road_length > 0
  claim every frame in result { frame.to - frame.from <= 5000 }
  claim result.first()?.from == 0 and result.last()?.to == road_length
  claim every i in 1..result.size { result[i - 1].to == result[i].from }

  count = road_length.ceil_div(longest_printed)
  length = road_length.ceil_div(count * 100) * 100
  var frames = List<Span>(), from = 0
  while from < road_length {
    to = min(from + length, road_length)
    frames.push(Span { from, to })
    from = to
  }

  frames
}

// How far across the frame a place is, in percent.
pub fn across(frame: Span, meter: Int) -> F64 {
  F64(meter - frame.from) * 100.0 / F64(frame.length())
}

// The meter under a pointer that's `x` pixels along a lane, or the nearest one if it's outside.
pub fn meter_at(frame: Span, x: F64, width: F64) -> Meter {
  offset = (x / max(width, 1.0) * F64(frame.length())).floor()
  frame.from + offset.to_int_clamped(0, frame.length() - 1)
}

// The left edge and the width of the part of a span that shows, in percent.
pub fn extent(frame: Span, stretch: Span) -> (F64, F64) {
  (
    across(frame, max(stretch.from, frame.from)),
    across(frame, frame.from + frame.meters_shared(stretch)),
  )
}

// Round distances to label, of which there are at most ten.
pub fn ticks(frame: Span) -> List<Meter> {
  steps = [10, 20, 50, 100, 200, 500, 1000, 2000, 5000, 10_000, 20_000]
  step = steps.first_where(it => frame.length() < it * 10) else 50_000
  var found = List<Meter>()
  for count in frame.from.ceil_div(step)..=frame.to / step { found.push(count * step) }
  found
}

test "a span that runs out of the frame is cut at its edge" {
  frame = Span { from: 1000, to: 3000 }
  expect extent(frame, Span { from: 1500, to: 2000 }) == (25.0, 25.0)
  expect extent(frame, Span { from: 0, to: 1200 }) == (0.0, 10.0)
  expect extent(frame, Span { from: 2000, to: 9000 }) == (50.0, 50.0)
}

expect ticks(Span { from: 130, to: 600 }) == [150, 200, 250, 300, 350, 400, 450, 500, 550, 600]
expect ticks(span.any_road) == [0, 50_000, 100_000, 150_000, 200_000]

test "a road is printed in as few strips as will do" {
  expect printed_frames(5000).map(it => it.to) == [5000]
  expect printed_frames(5001).map(it => it.to) == [2600, 5001]
  expect printed_frames(20_000).map(it => it.to) == [5000, 10_000, 15_000, 20_000]
  expect printed_frames(200_000).size == 40
}
