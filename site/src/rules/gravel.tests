import ./fixtures { reading }

test "each piece is topped up from its own depth" {
  pieces = survey.cut([reading(:gravel, 0, 200, 30), reading(:gravel, 200, 300, 140)], 1000)

  // 100 m takes 120 mm, 100 m takes the thinnest layer of 75 mm, and 40 m that wasn't surveyed
  // takes all 150 mm. That's 25.5 m² × 5.5 m × 1.25 = 175.3 m³, which is just over 25 loads.
  expect Gravelling {}.order(pieces, Span { from: 100, to: 340 })
    == Order { cubic_meters: 176, loads: 26 }
}

test "surveys that are out of step make short pieces, and each of them counts" {
  readings = [
    reading(:gravel, 0, 50, 30),
    reading(:gravel, 50, 100, 40),
    reading(:ruts, 1, 53, 10),
    reading(:ditches, 8, 99, 10),
  ]

  pieces = survey.cut(readings, 100)
  expect pieces.bands.map(piece => piece.span.length()) == [1, 7, 42, 3, 46, 1]

  // (50 × 0.12 + 50 × 0.11) m² × 10 m = 115 m³, of which even the shortest piece has over 1 m³.
  expect Gravelling { width: 10.0, allowance: 0 }.order(pieces, Span { from: 0, to: 100 })
    == Order { cubic_meters: 115, loads: 17 }
}

test "an exact quantity isn't rounded up" {
  gravelling = Gravelling { width: 6.0, allowance: 0, tipper: 10 }
  pieces = survey.cut([reading(:gravel, 0, 100, 50)], 100)
  expect gravelling.order(pieces, Span { from: 0, to: 100 }) == Order { cubic_meters: 60, loads: 6 }
}

test "the largest job doesn't overflow" {
  gravelling = Gravelling { width: 15.0, full_depth: 300, allowance: 100, tipper: 1 }
  expect gravelling.order(survey.cut([], span.longest_road), span.any_road).cubic_meters
    == 1_800_000
}
