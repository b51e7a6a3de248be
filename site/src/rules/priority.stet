// Which jobs come first when money is short.
import ./treatment { Treatment }

// Each treatment once, from the most urgent.
pub type Ranking = List<Treatment>
  where it.size == Treatment.all.size and Treatment.all.all(work => it.has(work))

pub const usual_ranking: Ranking =
  [:ditch_recutting, :ditch_cleaning, :heavy_grading, :new_gravel, :light_grading]
