// The kinds of work, and which of them is heavier than which.
import ./survey { Measure }
import ./terms { is_as_good, layer_treated_by }

// The surface and the drainage are planned apart, so a meter can get one treatment for each.
pub table Layer | label: Str {
  surface       | "Surface"
  drainage      | "Drainage"
}

// Within a layer, a treatment also does the job of every lighter one.
pub table Treatment | label: Str        | layer: Layer | weight: Int {
  light_grading     | "Light grading"   | :surface     | 1
  heavy_grading     | "Heavy grading"   | :surface     | 2
  new_gravel        | "New gravel"      | :surface     | 3
  ditch_cleaning    | "Ditch cleaning"  | :drainage    | 1
  ditch_recutting   | "Ditch recutting" | :drainage    | 2
}

// There's never a tie for the heaviest.
claim every a: Treatment {
  every b: Treatment {
    if a.layer == b.layer and a.weight == b.weight { a == b }
  }
}

// The table's layers and weights put the treatments in the order that the promises have.
claim every given: Treatment {
  given.layer == layer_treated_by(given) and every needed: Treatment {
    is_as_good(given, needed) == (given.layer == needed.layer and given.weight >= needed.weight)
  }
}

// Doing nothing is lighter than any treatment.
pub fn weight_of(work: Treatment?) -> Int { work?.weight else 0 }

// The layer that can't be called sound until this has been measured.
pub table layer_of(measure: Measure) -> Layer {
  :gravel or :ruts => :surface
  :ditches         => :drainage
}
