// Distances as road engineers write them. A chainage of 2+350 is 2 km and 350 m from the start.
import ./span { Meter, Span, longest_road }

pub const no_break_space = "\u{a0}"

type Kilometers = Decimal(3)

pub fn write(meter: Meter) -> Text { "{meter / 1000}+{(meter % 1000).zero_pad(3)}" }

pub fn write_span(stretch: Span) -> Text { "{write(stretch.from)} to {write(stretch.to)}" }

// Lengths are exact, so that a list of them adds up.
pub fn write_length(meters: Int) -> Text { "{meters.with_commas()} m" }

// For a sentence that may wrap, where the number and its unit should stay on one line.
pub fn write_unbroken(meters: Int) -> Text { write_length(meters).replace(" ", no_break_space) }

// Reads "2+350", "2350" or "2.35 km". It refuses "2+35" and "2.35", which could each mean two
// things.
pub fn read(typed: Str) -> Meter? {
  text = typed.trim().lower_ascii()
  if text.strip_suffix("km") is some(number) {
    return Meter.of((try Kilometers.read(number.trim())).units)
  }

  Meter.of(try read_meters(text))
}

// Whether a distance is in one of those three forms, but is further than any road goes.
pub fn is_too_far(typed: Str) -> Bool { read_too_far(typed) is not none }

// Reads only such a distance, so that it can be compared with another.
pub fn read_too_far(typed: Str) -> Int? {
  text = typed.trim().lower_ascii()
  meters = if text.strip_suffix("km") is some(number) {
    // A float has room for more digits than Kilometers does.
    (try number.trim().to_float()) * 1000.0
  } else {
    F64(try read_meters(text))
  }

  if meters > F64(longest_road) { meters.round().to_int() else Int.max_value() } else { none }
}

// Reads "2+350" or "2350". A number with too many digits to hold still comes out past any road.
fn read_meters(text: Str) -> Size? {
  (first, rest) = text.cut('+')
  meters = rest else return first.parse_size_clamped()
  if first.is_empty() or meters.size != 3 { return none }
  "{first}{meters}".parse_size_clamped()
}

expect write(0) == "0+000" and write(2050) == "2+050" and write(12_345) == "12+345"
expect read(" 2+350 ") == 2350 and read("2350") == 2350 and read("2.35 KM") == 2350

test "what's ambiguous or off any road isn't read" {
  for text in [
    "", "2+35", "2+3500", "2.35", "2,350", "-5", "+350", "2+-50", "-1 km", "200+001", "1.2345 km",
    "km",
  ] {
    expect read(text) is none
  }

  expect read("99999999999999999999") is none
}

test "a chainage reads back" (meter: Meter) { expect read(write(meter)) == meter }

test "a distance in any of the three forms is either read or too far" (far: u32) {
  for meters in [Int(far), 200_000, 200_001] {
    (whole, part) = (meters / 1000, (meters % 1000).zero_pad(3))
    for text in ["{whole}+{part}", " {meters} ", "{whole}.{part} KM"] {
      expect read(text) == Meter.of(meters) and is_too_far(text) == (meters > 200_000)
    }
  }
}

test "a distance is too far however many digits it has, but not if it's badly written" {
  huge = "9".repeat(30)
  for text in [huge, "{huge}+000", "{huge} km"] { expect is_too_far(text) }
  for text in ["", "250,000", "250+00", "250+0000", "250000.5", "-201 km", "1.2345 km", "inf km"] {
    expect not is_too_far(text)
  }
}
