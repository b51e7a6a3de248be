import ./span { Span }

// Makes a strip with one meter for each letter.
fn strip_of(letters: Str) -> Strip<Char> {
  var strip = Strip<Char>.new()
  for letter in letters.chars { strip.extend(strip.length + 1, letter) }
  strip
}

fn describe(strip: Strip<Char>) -> Text {
  strip.bands.map(band => "{band.value} {band.span.from}-{band.span.to}").join(", ")
}

test "equal neighbors are one band" {
  strip = strip_of("aabbba")
  expect describe(strip) == "a 0-2, b 2-5, a 5-6"
  expect strip.at(1) == 'a' and strip.at(2) == 'b'
  expect strip.at(-1) is none and strip.at(6) is none
}

test "mapping joins the bands that become equal" {
  expect describe(strip_of("abbc").map(letter => if letter == 'b' { 'a' } else { letter }))
    == "a 0-3, c 3-4"
}

test "a band that's given its neighbors' value becomes one with them" {
  (index, letter, expected) = each(
    (1, 'a', "a 0-4, c 4-5"),
    (0, 'b', "b 0-3, a 3-4, c 4-5"),
    (3, 'a', "a 0-1, b 1-3, a 3-5"),
    (1, 'x', "a 0-1, x 1-3, a 3-4, c 4-5"),
  )

  var strip = strip_of("abbac")
  strip.set_band(index, letter)
  expect describe(strip) == expected
}

test "repainting cuts bands at the ends of spans that overlap or run off the road" {
  spans = [Span { from: 7, to: 20 }, Span { from: 1, to: 3 }, Span { from: 2, to: 5 }]
  expect describe(strip_of("aaaabbbbb").repaint(spans, _ => 'x')) == "a 0-1, x 1-5, b 5-7, x 7-9"
}

test "stretches are found and measured across bands" {
  strip = strip_of("ab..c")
  expect strip.spans_where(it => it != '.') == [Span { from: 0, to: 2 }, Span { from: 4, to: 5 }]
  expect strip.meters_where(it => it != '.') == 3
  expect strip.meters_where(it => it != '.', within: Span { from: 1, to: 4 }) == 1
}
