import ./fixtures { reading }

fn edges(pieces: Strip<Condition>) -> List<Int> { pieces.bands.map(piece => piece.span.to) }

test "the road is cut wherever any measure changes" {
  pieces = cut([reading(:ruts, 300, 800, 40), reading(:gravel, 100, 500, 90)], 1000)
  expect edges(pieces) == [100, 300, 500, 800, 1000]
  expect pieces.at(0) == Condition {}
  expect pieces.at(499) == Condition { gravel: 90, ruts: 40 }
  expect pieces.at(500) == Condition { ruts: 40 }
}

test "there's no cut between readings that agree" {
  expect edges(cut([reading(:ruts, 0, 50, 40), reading(:ruts, 50, 100, 40)], 100)) == [100]
}

test "a later survey replaces an earlier one, even if it finds the road better" {
  (earlier, later) = (reading(:ruts, 0, 100, 80), reading(:ruts, 40, 60, 10, day: 2))
  for readings in [[earlier, later], [later, earlier]] {
    expect cut(readings, 100).bands.map(piece => piece.value.ruts) == [some(80), some(10), some(80)]
  }
}

test "on the same day the worse reading counts" {
  readings = [
    reading(:gravel, 0, 10, 120),
    reading(:gravel, 0, 10, 40),
    reading(:ruts, 0, 10, 70),
    reading(:ruts, 0, 10, 20),
    reading(:ditches, 0, 10, 10),
    reading(:ditches, 0, 10, 90),
  ]

  worst = Condition { gravel: 40, ruts: 70, ditches: 90 }
  expect condition_at(readings, 5) == worst
  expect condition_at(readings.reversed(), 5) == worst
}

test "a road with no readings is one piece about which nothing is known" {
  pieces = cut([], 500)
  expect edges(pieces) == [500] and pieces.at(250) == Condition {}
}
