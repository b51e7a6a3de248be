// These tests draw a road in the letters of lettered_road.tests, with brackets around the meters
// that were folded.
import ./lettered_road { letters_of, spots_of }
import ./slow_joining { fold_slowly }

fn folded(road: Str, limit: FoldLimit, layer: Layer = :surface) -> Text {
  spots = fold_short_jobs(spots_of(road, layer), layer, limit)
  bracketed(letters_of(spots), meter => spots.at(meter)?.reason == :folded)
}

fn bracketed(road: [u8], is_folded: fn(Int) -> Bool) -> Text {
  var drawn = ""
  for meter, letter in road {
    drawn.add(if is_folded(meter) { "[{Char(letter)}]" } else { "{Char(letter)}" })
  }

  drawn.replace("][", "")
}

test "a job is folded only if it's shorter than the figure" {
  expect folded("llggg", 0) == "llggg" and folded("llggg", 2) == "llggg"
  expect folded("llggg", 3) == "[gg]ggg" and folded("gggll", 3) == "ggg[gg]"
}

test "a short job that meets no other stays" {
  expect folded("l.ggg?h", 9) == "l.ggg?h" and folded("l", 9) == "l" and folded("", 9) == ""
}

test "between two jobs it goes to the longer, or of equal ones to the first" {
  expect folded("hhhlgggg", 2) == "hhh[g]gggg" and folded("hhhhlggg", 2) == "hhhh[h]ggg"
  expect folded("hhhlggg", 2) == "hhh[h]ggg" and folded("ggglhhh", 2) == "ggg[g]hhh"
}

test "the shortest job goes first, and later folds go by the new lengths" {
  expect folded("ggghhl", 3) == "ggghh[h]" and folded("ggghhl", 4) == "ggg[ggg]"
}

test "of two equally short jobs, the one nearer the road's start goes first" {
  expect folded("llhhggg", 3) == "[hh]hhggg" and folded("ggghhll", 3) == "ggg[gggg]"
}

test "jobs of one treatment that come to meet are as long as both" {
  expect folded("hhlhhllgggg", 3) == "hh[h]hh[hh]gggg"
  expect folded("rrcrr", 2, :drainage) == "rr[r]rr"
}

test "a short job is never folded into lighter work" {
  expect folded("llllgllll", 3) == "llllgllll" and folded("hhhhg", 3) == "hhhhg"
  expect folded("ccccrcccc", 3, :drainage) == "ccccrcccc"
}

test "between lighter and heavier work it goes to the heavier, even if that's shorter" {
  expect folded("lllllhggg", 2) == "lllll[g]ggg" and folded("ggghlllll", 2) == "ggg[g]lllll"
}

test "a job that has to stay can take in a longer one, or be folded once heavier work meets it" {
  expect folded("gll", 3) == "g[gg]"
  expect folded("hllgggg", 3) == "[ggg]gggg"
}

type Letter = Int where 0 <= it <= 7
type Run = Int where 1 <= it <= 5
type SmallLimit = Int where 0 <= it <= 14

// Work comes up more often than the rest, so that many jobs meet.
table crowded_mix(layer: Layer) -> Str {
  :surface  => "lhglhl.?"
  :drainage => "crcrcr.?"
}

test "folding agrees with the slow model" (runs: List<(Letter, Run)>, limit: SmallLimit) {
  for layer in Layer.all {
    road =
      runs.map(((letter, count)) => "{Char(crowded_mix(layer)[letter])}".repeat(count)).join("")
    expected = fold_slowly(road, limit)
    expect folded(road, limit, layer)
      == bracketed(expected, meter => expected[meter] != road[meter])
  }
}
