// Lets a test draw a layer of road with a letter for each meter, as slow_joining.tests does. Here a
// capital is work on road that's only partly surveyed, and an exclamation mark is unknown road that
// has one good reading.
import ./clauses { Clause }
import ./fixtures { choose }
import ./slow_joining { letter_for }
import ./spot { Spot }
import ./strip { Strip }
import ./survey { Condition }
import ./treatment { Layer }

table condition_of(letter: Char) -> Condition {
  'l'  => Condition { gravel: 100, ruts: 30 }
  'h'  => Condition { gravel: 100, ruts: 60 }
  'g'  => Condition { gravel: 10, ruts: 0 }
  'c'  => Condition { gravel: 100, ditches: 40 }
  'r'  => Condition { gravel: 100, ditches: 80 }
  'L'  => Condition { ruts: 30 }
  'H'  => Condition { ruts: 60 }
  'G'  => Condition { gravel: 10 }
  'C'  => Condition { ditches: 40 }
  'R'  => Condition { gravel: 0 }
  '.'  => Condition { gravel: 100, ruts: 0, ditches: 0 }
  '!'  => Condition { gravel: 100 }
  else => Condition {}
}

// These ask for the work that each letter stands for.
pub fn lettered_clauses() -> List<Clause> {
  [
    choose(:light_grading, :ruts, :at_least, 25),
    choose(:heavy_grading, :ruts, :at_least, 50),
    choose(:new_gravel, :gravel, :under, 50),
    choose(:ditch_cleaning, :ditches, :at_least, 30),
    choose(:ditch_recutting, :ditches, :at_least, 75),
    // Drainage can only be partly surveyed if one of its clauses tests the surface.
    choose(:ditch_recutting, :gravel, :under, 5),
  ]
}

pub fn spots_of(road: Str, layer: Layer) -> Strip<Spot> {
  clauses = lettered_clauses()
  var spots = Strip<Spot>.new()
  for letter in road.chars {
    spots.extend(spots.length + 1, Spot(clauses, layer, condition_of(letter)))
  }

  spots
}

pub fn letters_of(spots: Strip<Spot>) -> Text {
  spots.bands.map(band => letter_of(band.value).repeat(band.span.length())).join("")
}

fn letter_of(spot: Spot) -> Text {
  if spot.verdict.is_unknown() {
    return if spot.condition == Condition {} { "?" } else { "!" }
  }

  letter = "{Char(spot.work.map(letter_for) else '.')}"
  if spot.verdict.is_surveyed { letter } else { letter.upper_ascii() }
}
