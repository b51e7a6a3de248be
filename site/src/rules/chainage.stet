// Distances as road engineers write them. A chainage of 2+350 is 2 km and 350 m from the start.
import ./span { Meter, Span }

type Kilometers = Decimal(3)

pub fn write(meter: Meter) -> Text { "{meter / 1000}+{(meter % 1000).zero_pad(3)}" }

pub fn write_span(stretch: Span) -> Text { "{write(stretch.from)} to {write(stretch.to)}" }

// Lengths are exact, so that a list of them adds up.
pub fn write_length(meters: Int) -> Text { "{meters.with_commas()} m" }

// Reads "2+350", "2350" or "2.35 km". It refuses "2+35" and "2.35", which could each mean two
// things.
pub fn read(typed: Str) -> Meter? {
  text = typed.trim().lower_ascii()
  if text.strip_suffix("km") is some(number) {
    return Meter.of((try Kilometers.read(number.trim())).units)
  }

  (first, rest) = text.cut('+')
  whole = try Meter.of(try first.parse_digits(10))
  meters = rest else return whole
  if meters.size != 3 { return none }
  Meter.of(whole * 1000 + try meters.parse_digits(10))
}

expect write(0) == "0+000" and write(2050) == "2+050" and write(12_345) == "12+345"
expect read(" 2+350 ") == 2350 and read("2350") == 2350 and read("2.35 KM") == 2350

test "what's ambiguous or off any road isn't read" {
  for text in [
    "", "2+35", "2+3500", "2.35", "2,350", "-5", "+350", "2+-50", "-1 km", "200+001", "1.2345 km",
    "km",
  ] {
    expect read(text) is none
  }

  expect read("99999999999999999999") is none
}

test "a chainage reads back" (meter: Meter) { expect read(write(meter)) == meter }
