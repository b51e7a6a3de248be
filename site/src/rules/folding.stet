// Folds very short jobs into the job beside them, once all other joining is done. A job is only
// ever folded into heavier work, since lighter work would leave some of it with less than it needs.
import ./spot { Spot }
import ./strip { Band, Strip }
import ./treatment { Layer, Treatment, weight_of }

pub const highest_fold_limit = 1000

// Jobs that are shorter than this many meters are folded in.
pub type FoldLimit = Int where 0 <= it <= highest_fold_limit

pub fn fold_short_jobs(spots: Strip<Spot>, layer: Layer, limit: FoldLimit) -> Strip<Spot> {
  if limit == 0 { return spots }

  work = fold_work(spots.map(spot => spot.work), limit)
  var folded = spots
  for treatment in Treatment.all {
    if treatment.layer != layer { continue }
    jobs = work.spans_where(it => it == treatment)
    folded = folded.repaint(jobs, spot => spot.raised(treatment, :folded))
  }

  folded
}

// Each band that has a treatment is one job.
fn fold_work(work: Strip<Treatment?>, limit: FoldLimit) -> Strip<Treatment?> {
  var folded = work
  while next_fold(folded.bands, limit) is some(fold) {
    folded.set_band(fold.job, folded.bands[fold.into].value)
  }

  folded
}

// These are the positions of two bands that meet.
data Fold { job: Int, into: Int }

// The shortest job that can be folded goes first, and of equal ones the nearest to the road's
// start.
fn next_fold(bands: [Band<Treatment?>], limit: FoldLimit) -> Fold? {
  var next: Fold? = none, shortest: Int = limit
  for job, band in bands {
    if band.span.length() < shortest and neighbor_to_join(bands, job) is some(into) {
      next = Fold { job, into }
      shortest = band.span.length()
    }
  }

  next
}

// Of two that could take a job, the longer does, and of equal ones the nearer to the road's start.
fn neighbor_to_join(bands: [Band<Treatment?>], job: Int) -> Int? {
  work = try bands[job].value
  (before, after) = (job - 1, job + 1)
  match (length_if_heavier(bands, before, work), length_if_heavier(bands, after, work)) {
    (some(first), some(second)) => if first >= second { before } else { after }
    (some(_), none) => before
    (none, some(_)) => after
    (none, none) => none
  }
}

fn length_if_heavier(bands: [Band<Treatment?>], index: Int, work: Treatment) -> Int? {
  band = try bands.get(index)
  if weight_of(band.value) > work.weight { band.span.length() } else { none }
}
