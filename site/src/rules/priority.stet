// Which jobs come first when money is short.
import ./span { Span }
import ./strip { Strip }
import ./survey { Condition, Measure }
import ./treatment { Treatment }
import ./work_list { Item }

// Each treatment once, from the most urgent.
pub type Ranking = List<Treatment>
  where it.size == Treatment.all.size and Treatment.all.all(work => it.has(work))

pub const usual_ranking: Ranking = [
  :ditch_recutting, :ditch_cleaning, :heavy_grading, :new_gravel, :light_grading,
]

pub fn most_urgent_first(
  jobs: [Item],
  pieces: Strip<Condition>,
  ranking: Ranking,
  key_stretches: [Span],
) -> List<Item> {
  claim is_permutation(result, jobs)

  // Each job's readings are looked up once, and not at every comparison.
  surveyed = jobs.map(job => (job, worst_severity(job, pieces)))
  sorted = surveyed.sorted_by(
    ((job, worst)) => (
      not key_stretches.any(stretch => stretch.overlaps(job.span)),
      ranking.find(job.treatment) else panic("a ranking has every treatment"),
      worst is none,
      -(worst else 0),
      job.span.from,
    )
  )

  sorted.map(((job, _)) => job)
}

// The pieces have only the readings that count, so one that's overruled isn't seen here.
fn worst_severity(job: Item, pieces: Strip<Condition>) -> Int? {
  measure = deciding_measure(job.treatment)
  under = pieces.bands.filter(band => band.span.overlaps(job.span))
  under.filter_map(band => measure.severity(try band.value.amount(measure))).max()
}

table deciding_measure(work: Treatment) -> Measure {
  :new_gravel                         => :gravel
  :light_grading or :heavy_grading    => :ruts
  :ditch_cleaning or :ditch_recutting => :ditches
}
