fn read_place(text: Str) -> Meter? {
  if read(text) is some(:place(meter)) { meter } else { none }
}

fn is_too_far(text: Str) -> Bool { read(text) is some(:too_far(_)) }

expect write(0) == "0+000" and write(2050) == "2+050" and write(12_345) == "12+345"

expect read_place(" 2+350 ") == 2350
  and read_place("2350") == 2350
  and read_place("2.35 KM") == 2350

test "what's ambiguous or off any road isn't read" {
  for text in [
    "", "2+35", "2+3500", "2.35", "2,350", "-5", "+350", "2+-50", "-1 km", "200+001", "1.2345 km",
    "km",
  ] {
    expect read_place(text) is none
  }

  expect read_place("99999999999999999999") is none
}

test "a chainage reads back" (meter: Meter) { expect read_place(write(meter)) == meter }

test "a distance in any of the three forms is either read or too far" (far: u32) {
  for meters in [Int(far), 200_000, 200_001] {
    (whole, part) = (meters / 1000, (meters % 1000).zero_pad(3))
    for text in ["{whole}+{part}", " {meters} ", "{whole}.{part} KM"] {
      expect read_place(text) == Meter.of(meters) and is_too_far(text) == (meters > 200_000)
    }
  }
}

test "a distance is too far however many digits it has, but not if it's badly written" {
  huge = "9".repeat(30)
  for text in [huge, "{huge}+000", "{huge} km"] { expect is_too_far(text) }
  for text in ["", "250,000", "250+00", "250+0000", "250000.5", "-201 km", "1.2345 km", "inf km"] {
    expect not is_too_far(text)
  }
}

test "a distance that's too far is rounded to the meter, though a place never is" {
  expect read("200.0004 km") == :too_far(200_000) and read("200.0006 km") == :too_far(200_001)
  expect read("199.9996 km") is none
}
