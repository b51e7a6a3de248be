// Distances as road engineers write them. A chainage of 2+350 is 2 km and 350 m from the start.
import ./span { Meter, Span, longest_road }

pub const no_break_space = "\u{a0}"

type Kilometers = Decimal(3)

pub fn write(meter: Meter) -> Text { "{meter / 1000}+{(meter % 1000).zero_pad(3)}" }

pub fn write_span(stretch: Span) -> Text { "{write(stretch.from)} to {write(stretch.to)}" }

// Lengths are exact, so that a list of them adds up.
pub fn write_length(meters: Int) -> Text { "{meters.with_commas()} m" }

// For a sentence that may wrap, where the number and its unit should stay on one line.
pub fn write_unbroken(meters: Int) -> Text { write_length(meters).replace(" ", no_break_space) }

// A distance that is further than any road goes still has its meters, to compare with another.
pub type Distance = place(Meter) | too_far(Int)

pub fn Distance.meters(self) -> Int {
  match self {
    :place(meter) => meter
    :too_far(meters) => meters
  }
}

// Reads "2+350", "2350" or "2.35 km". It refuses "2+35" and "2.35", which could each mean two
// things.
pub fn read(typed: Str) -> Distance? {
  text = typed.trim().lower_ascii()
  if text.strip_suffix("km") is some(number) { return read_kilometers(number.trim()) }
  meters = try read_meters(text)
  place_at(meters) else too_far(F64(meters))
}

// A place has to be exact to the meter. A number that's too far needn't be, and may have more
// digits than Kilometers holds, so a float stands in for it.
fn read_kilometers(number: Str) -> Distance? {
  if Kilometers.read(number) is some(exact) and place_at(exact.units) is some(place) {
    return place
  }

  too_far((try number.to_float()) * 1000.0)
}

fn place_at(meters: Int) -> Distance? { :place(try Meter.of(meters)) }

fn too_far(meters: F64) -> Distance? {
  if meters <= F64(longest_road) { return none }
  :too_far(meters.round().to_int() else Int.max_value())
}

// Reads "2+350" or "2350". A number with too many digits to hold still comes out past any road.
fn read_meters(text: Str) -> Size? {
  (first, rest) = text.cut('+')
  meters = rest else return first.parse_size_clamped()
  if first.is_empty() or meters.size != 3 { return none }
  "{first}{meters}".parse_size_clamped()
}
