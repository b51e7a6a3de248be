// These tests draw a road in the letters of lettered_road.tests.
import ./fixtures { bridge, minimum }
import ./lettered_road { lettered_clauses, letters_of, spots_of }
import ./slow_joining { bridge_slowly, heaviest_first, lengthen_slowly, letter_for, share_slowly }

fn joined(road: Str, joins: List<Clause>, layer: Layer = :surface) -> Text {
  letters_of(join(spots_of(road, layer), joins + lettered_clauses(), layer))
}

test "with no joining clauses, nothing is added" { expect joined("l.l.hg?g", []) == "l.l.hg?g" }

test "a gap is bridged up to the clause's length, and no further" {
  expect joined(".l..l...l.", [bridge(:light_grading, 2)]) == ".llll...l."
}

test "bridging upgrades lighter work, and leaves heavier work alone" {
  expect joined("hl.h", [bridge(:heavy_grading, 2)]) == "hhhh"
  expect joined("lgl", [bridge(:light_grading, 9)]) == "lgl"
}

test "a gap beside heavier work is bridged, but not one between two heavier jobs" {
  expect joined("l.g.g.l", [bridge(:light_grading, 1)]) == "llg.gll"
}

test "a gap with unknown road in it is never bridged" {
  expect joined("g.?g?g", [bridge(:new_gravel, 9)]) == "g.?g?g"
}

test "a short job grows evenly, with an odd meter going to its far end" {
  expect joined("....l....", [minimum(:light_grading, 5)]) == "..lllll.."
  expect joined("....l....", [minimum(:light_grading, 4)]) == "...llll.."
}

test "a job that can't grow one way grows the other" {
  expect joined("l.....", [minimum(:light_grading, 4)]) == "llll.."
  expect joined(".....l?", [minimum(:light_grading, 4)]) == "..llll?"
  expect joined("gl....", [minimum(:light_grading, 4)]) == "gllll."
}

test "a job with no room stays short, and isn't dropped" {
  expect joined("?.lg", [minimum(:light_grading, 5)]) == "?llg"
}

test "a gap that lengthening has made short is bridged too" {
  expect joined(".l.....l.", [bridge(:light_grading, 3), minimum(:light_grading, 3)]) == "lllllllll"
}

test "a gap is filled up to what its two jobs lack, and no further" {
  expect joined(".l....l.", [bridge(:light_grading, 2), minimum(:light_grading, 3)]) == ".llllll."
  expect joined(".l.....l.", [minimum(:light_grading, 3)]) == "lll...lll"
}

test "a long job lacks nothing, and its extra length doesn't count against its neighbor" {
  expect joined(".l..lllll", [minimum(:light_grading, 3)]) == ".llllllll"
  expect joined(".l...lllll", [minimum(:light_grading, 3)]) == "lll..lllll"
}

test "the shortest gap is filled first, and the next goes by the joined job's length" {
  expect joined("..l....l.llll", [minimum(:light_grading, 4)]) == ".llll..llllll"
  expect joined("llll.l....l..", [minimum(:light_grading, 4)]) == "llllll...llll"
}

test "of two equal gaps, the one nearer the road's start is filled first" {
  expect joined("lll.l.lll", [minimum(:light_grading, 3)]) == "lllll.lll"
}

test "jobs that are still short together grow as one" {
  expect joined("...l.l.l...", [minimum(:light_grading, 7)]) == "..lllllll.."
}

test "a minimum is shared across lighter work, but not unknown road or heavier work" {
  expect joined("..hLh..", [minimum(:heavy_grading, 3)]) == "..hHh.."
  expect joined("..h!h..", [minimum(:heavy_grading, 3)]) == "hhh!hhh"
  expect joined("..hgh..", [minimum(:heavy_grading, 3)]) == "hhhghhh"
  expect joined("..h..g", [minimum(:heavy_grading, 3)]) == ".hhh.g"
}

test "lighter work that heavier work has eaten into is lengthened again" {
  expect joined(".glll...", [minimum(:new_gravel, 3), minimum(:light_grading, 3)]) == "ggglll.."
}

test "partly surveyed work is joined like any other, and is still partly surveyed" {
  expect joined("G.LHg", [bridge(:new_gravel, 3)]) == "GgGGg"
  expect joined(".LH...", [minimum(:heavy_grading, 3)]) == ".HHh.."
}

test "one good reading doesn't let joining cross unknown road" {
  expect joined("g!g!.", [bridge(:new_gravel, 9), minimum(:new_gravel, 9)]) == "g!g!."
}

test "drainage is joined in the same way, by its own clauses alone" {
  expect joined("r.cR.c?c", [bridge(:ditch_recutting, 2), bridge(:ditch_cleaning, 1)], :drainage)
    == "rrrRcc?c"
  expect joined("rC...", [minimum(:ditch_cleaning, 3)], :drainage) == "rCcc."
  expect joined("c.c", [bridge(:light_grading, 9), minimum(:new_gravel, 9)], :drainage) == "c.c"
}

type Letter = Int where 0 <= it <= 9
type Length = Int where 0 <= it <= 8

// Sound road comes up more often than the rest, so that there's room to join.
table roomy_mix(layer: Layer) -> Str {
  :surface  => "lhg.?LHG!."
  :drainage => "crc.?CR.!."
}

// Each treatment has a gap and a minimum, and the other layer's should have no effect.
test "joining agrees with the slow model" (
  runs: List<(Letter, Length)>,
  gravel: (Length, Length),
  heavy: (Length, Length),
  light: (Length, Length),
  recutting: (Length, Length),
  cleaning: (Length, Length),
) {
  joins = [
    (Treatment.new_gravel, gravel),
    (Treatment.heavy_grading, heavy),
    (Treatment.light_grading, light),
    (Treatment.ditch_recutting, recutting),
    (Treatment.ditch_cleaning, cleaning),
  ]

  clauses = joins.flat_map(((work, (gap, length))) => [bridge(work, gap), minimum(work, length)])
  for layer in Layer.all {
    letters = roomy_mix(layer)
    road = runs.map(((letter, count)) => "{Char(letters[letter])}".repeat(count)).join("")
    var expected = road.lower_ascii().replace("!", "?").into_bytes()
    for (work, (gap, length)) in joins {
      if not heaviest_first(layer).has(work) { continue }
      expected = bridge_slowly(expected, letter_for(work), gap)
      expected = share_slowly(expected, letter_for(work), length)
      expected = lengthen_slowly(expected, letter_for(work), length)
      expected = bridge_slowly(expected, letter_for(work), gap)
    }

    // Joining doesn't change how much of the road was surveyed.
    for meter, letter in road.bytes {
      if letter == '!' { expected[meter] = letter }
      if letter is 'A'..='Z' { expected[meter] -= 'a' - 'A' }
    }

    expect joined(road, clauses, layer) == expected.utf8()
  }
}

type Run = Int where 1 <= it <= 5
type CrowdedMinimum = Int where 2 <= it <= 12

// The roads above seldom have many jobs in one room, which is where the order of the gaps matters.
test "a crowd of short jobs agrees with the slow model" (
  runs: List<(Run, Run)>,
  length: CrowdedMinimum,
) {
  road = runs.map(((job, gap)) => "g".repeat(job) + ".".repeat(gap)).join("")
  expected = lengthen_slowly(share_slowly(road, 'g', length), 'g', length)
  expect joined(road, [minimum(:new_gravel, length)]) == expected.utf8()
}
