// These tests draw a road in the letters of slow_joining.tests. A capital is a folded meter.
import ./fixtures { choose }
import ./slow_joining { fold_slowly, letter_for }
import ./survey { Condition }

table condition_of(letter: Char) -> Condition {
  'l'  => Condition { gravel: 100, ruts: 30 }
  'h'  => Condition { gravel: 100, ruts: 60 }
  'g'  => Condition { gravel: 10, ruts: 0 }
  'c'  => Condition { ditches: 40 }
  'r'  => Condition { ditches: 80 }
  '.'  => Condition { gravel: 100, ruts: 0, ditches: 0 }
  else => Condition {}
}

fn letter_of(spot: Spot) -> Text {
  if spot.verdict.is_unknown() { return "?" }
  letter = "{Char(spot.work.map(letter_for) else '.')}"
  if spot.reason == :folded { letter.upper_ascii() } else { letter }
}

fn folded(road: Str, limit: FoldLimit, layer: Layer = :surface) -> Text {
  clauses = [
    choose(:light_grading, :ruts, :at_least, 25),
    choose(:heavy_grading, :ruts, :at_least, 50),
    choose(:new_gravel, :gravel, :under, 50),
    choose(:ditch_cleaning, :ditches, :at_least, 30),
    choose(:ditch_recutting, :ditches, :at_least, 75),
  ]

  var pieces = Strip<Spot>.new()
  for letter in road.chars {
    pieces.extend(pieces.length + 1, Spot(clauses, layer, condition_of(letter)))
  }

  spots = fold_short_jobs(pieces, layer, limit)
  spots.bands.map(band => letter_of(band.value).repeat(band.span.length())).join("")
}

test "a job is folded only if it's shorter than the figure" {
  expect folded("llggg", 0) == "llggg" and folded("llggg", 2) == "llggg"
  expect folded("llggg", 3) == "GGggg" and folded("gggll", 3) == "gggGG"
}

test "a short job that meets no other stays" {
  expect folded("l.ggg?h", 9) == "l.ggg?h" and folded("l", 9) == "l" and folded("", 9) == ""
}

test "between two jobs it goes to the longer, or of equal ones to the first" {
  expect folded("hhhlgggg", 2) == "hhhGgggg" and folded("hhhhlggg", 2) == "hhhhHggg"
  expect folded("hhhlggg", 2) == "hhhHggg" and folded("ggglhhh", 2) == "gggGhhh"
}

test "the shortest job goes first, and later folds go by the new lengths" {
  expect folded("ggghhl", 3) == "ggghhH" and folded("ggghhl", 4) == "gggGGG"
}

test "of two equally short jobs, the one nearer the road's start goes first" {
  expect folded("llhhggg", 3) == "HHhhggg" and folded("ggghhll", 3) == "gggGGGG"
}

test "jobs of one treatment that come to meet are as long as both" {
  expect folded("hhlhhllgggg", 3) == "hhHhhHHgggg"
  expect folded("rrcrr", 2, :drainage) == "rrRrr"
}

test "a short job is never folded into lighter work" {
  expect folded("llllgllll", 3) == "llllgllll" and folded("hhhhg", 3) == "hhhhg"
  expect folded("ccccrcccc", 3, :drainage) == "ccccrcccc"
}

test "between lighter and heavier work it goes to the heavier, even if that's shorter" {
  expect folded("lllllhggg", 2) == "lllllGggg" and folded("ggghlllll", 2) == "gggGlllll"
}

test "a job that has to stay can take in a longer one, or be folded once heavier work meets it" {
  expect folded("gll", 3) == "gGG"
  expect folded("hllgggg", 3) == "GGGgggg"
}

type Letter = Int where 0 <= it <= 7
type Run = Int where 1 <= it <= 5
type SmallLimit = Int where 0 <= it <= 14

// Work comes up more often than the rest, so that many jobs meet.
table letters_of(layer: Layer) -> Str {
  :surface  => "lhglhl.?"
  :drainage => "crcrcr.?"
}

test "folding agrees with the slow model" (runs: List<(Letter, Run)>, limit: SmallLimit) {
  for layer in Layer.all {
    road = runs.map(((letter, count)) => "{Char(letters_of(layer)[letter])}".repeat(count)).join("")
    var expected = fold_slowly(road, limit)
    for meter, letter in road.bytes {
      if expected[meter] != letter { expected[meter] -= 'a' - 'A' }
    }

    expect folded(road, limit, layer) == expected.utf8()
  }
}
