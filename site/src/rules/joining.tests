// These tests draw a road with a letter for each meter: l, h and g for light grading, heavy grading
// and new gravel, a dot for sound road, and a question mark for road that wasn't surveyed.
import ./fixtures { bridge, choose, minimum }
import ./survey { Condition }

table condition_of(letter: Char) -> Condition {
  'l'  => Condition { gravel: 100, ruts: 30 }
  'h'  => Condition { gravel: 100, ruts: 60 }
  'g'  => Condition { gravel: 10, ruts: 0 }
  '.'  => Condition { gravel: 100, ruts: 0 }
  else => Condition {}
}

fn letter_of(spot: Spot) -> Text {
  match spot.work {
    some(treatment) => ["l", "h", "g"][treatment.weight - 1]
    none => if spot.verdict.is_sound() { "." } else { "?" }
  }
}

fn joined(road: Str, joins: List<Clause>) -> Text {
  clauses = joins + [
    choose(:light_grading, :ruts, :at_least, 25),
    choose(:heavy_grading, :ruts, :at_least, 50),
    choose(:new_gravel, :gravel, :under, 50),
  ]

  var pieces = Strip<Spot>.new()
  for letter in road.chars {
    pieces.extend(pieces.length + 1, Spot(clauses, :surface, condition_of(letter)))
  }

  spots = join(pieces, clauses, :surface)
  spots.bands.map(band => letter_of(band.value).repeat(band.span.length())).join("")
}

test "with no joining clauses, nothing is added" { expect joined("l.l.hg?g", []) == "l.l.hg?g" }

test "a gap is bridged up to the clause's length, and no further" {
  expect joined(".l..l...l.", [bridge(:light_grading, 2)]) == ".llll...l."
}

test "bridging upgrades lighter work, and leaves heavier work alone" {
  expect joined("hl.h", [bridge(:heavy_grading, 2)]) == "hhhh"
  expect joined("lgl", [bridge(:light_grading, 9)]) == "lgl"
}

test "a gap beside heavier work is bridged, but not one between two heavier jobs" {
  expect joined("l.g.g.l", [bridge(:light_grading, 1)]) == "llg.gll"
}

test "a gap with unknown road in it is never bridged" {
  expect joined("g.?g?g", [bridge(:new_gravel, 9)]) == "g.?g?g"
}

test "a short job grows evenly, with an odd meter going to its far end" {
  expect joined("....l....", [minimum(:light_grading, 5)]) == "..lllll.."
  expect joined("....l....", [minimum(:light_grading, 4)]) == "...llll.."
}

test "a job that can't grow one way grows the other" {
  expect joined("l.....", [minimum(:light_grading, 4)]) == "llll.."
  expect joined(".....l?", [minimum(:light_grading, 4)]) == "..llll?"
  expect joined("gl....", [minimum(:light_grading, 4)]) == "gllll."
}

test "a job with no room stays short, and isn't dropped" {
  expect joined("?.lg", [minimum(:light_grading, 5)]) == "?llg"
}

test "a gap that lengthening has made short is bridged too" {
  expect joined(".l....l.", [bridge(:light_grading, 2), minimum(:light_grading, 3)]) == "llllllll"
}

test "lighter work that heavier work has eaten into is lengthened again" {
  expect joined(".glll...", [minimum(:new_gravel, 3), minimum(:light_grading, 3)]) == "ggglll.."
}

// The rest of this file is a slow model of joining, which works on the letters one at a time.

type Letter = light | heavy | gravel | sound | unknown
type Length = Int where 0 <= it <= 8

const letters = "lhg.?"

fn rank(letter: u8) -> Int {
  ".lhg?".find(letter) else panic("that's not one of the letters")
}

fn bridge_slowly(road: [u8], letter: u8, longest: Int) -> List<u8> {
  List.filled_by(road.size, meter => {
    var left = meter, right = meter
    while left >= 0 and rank(road[left]) < rank(letter) { left -= 1 }
    while right < road.size and rank(road[right]) < rank(letter) { right += 1 }
    if left == meter or left < 0 or right == road.size { return road[meter] }

    ends = [road[left], road[right]]
    if ends.has(letter) and not ends.has('?') and right - left - 1 <= longest {
      letter
    } else {
      road[meter]
    }
  })
}

fn lengthen_slowly(road: [u8], letter: u8, length: Int) -> List<u8> {
  var grown: List<u8> = road
  for start in 0..road.size {
    if road[start] != letter or (start > 0 and road[start - 1] == letter) { continue }
    var from = start, to = start
    while to < road.size and road[to] == letter { to += 1 }

    // The two ends take turns, and one that's blocked misses its turn.
    for _ in 0..length {
      if to - from < length and to < road.size and rank(road[to]) <= rank(letter) { to += 1 }
      if to - from < length and from > 0 and rank(road[from - 1]) <= rank(letter) { from -= 1 }
    }

    grown[from..to].fill(letter)
  }

  grown
}

test "joining agrees with the slow model" (
  runs: List<(Letter, Length)>,
  gravel: (Length, Length),
  heavy: (Length, Length),
  light: (Length, Length),
) {
  road = runs.map(((letter, count)) => "{Char(letters[Int(letter)])}".repeat(count)).join("")
  var clauses = List<Clause>()
  var expected: List<u8> = road.bytes
  for (treatment, letter, (gap, length)) in [
    (Treatment.new_gravel, u8('g'), gravel),
    (Treatment.heavy_grading, u8('h'), heavy),
    (Treatment.light_grading, u8('l'), light),
  ] {
    clauses += [bridge(treatment, gap), minimum(treatment, length)]
    expected = bridge_slowly(expected, letter, gap)
    expected = lengthen_slowly(expected, letter, length)
    expected = bridge_slowly(expected, letter, gap)
  }

  expect joined(road, clauses) == expected.utf8()
}
