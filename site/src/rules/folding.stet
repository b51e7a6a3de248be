// Folds very short jobs into the job beside them, once all other joining is done. A job is only
// ever folded into heavier work, since lighter work would leave some of it with less than it needs.
import ./folding_terms { is_folded_from }
import ./span { Span }
import ./spot { Spot, is_job }
import ./strip { Band, Strip }
import ./treatment { Layer, Treatment, weight_of }

part folding_proof

pub const highest_fold_limit = 1000

// Jobs that are shorter than this many meters are folded in.
pub type FoldLimit = Int where 0 <= it <= highest_fold_limit

pub fn fold_short_jobs(spots: Strip<Spot>, layer: Layer, limit: FoldLimit) -> Strip<Spot> {
  // A plain `require` would be left as a guard, which looks up every meter of the road at each key.
  proved require every meter in 0..spots.length {
    if spots.at(meter)?.work is some(work) { work.layer == layer }
  }

  claim if limit == 0 { result == spots }
  claim is_folded_from(result, spots, limit)

  if limit == 0 { return spots }

  unfolded = spots.map(spot => spot.work)
  folded = raise_to(fold_work(unfolded, limit), spots, layer)
  proof folding_bands_folds_jobs(folded, spots, unfolded, layer, limit)
  folded
}

// Gives each spot the treatment that `work` has for it, and marks it as folded if that's a change.
fn raise_to(work: Strip<Treatment?>, spots: Strip<Spot>, layer: Layer) -> Strip<Spot> {
  proved require can_be_raised(spots, work, layer)
  claim is_raised_to(result, spots, work)

  var folded = spots
  for done, treatment in Treatment.all {
    invariant is_partly_raised(folded, spots, work, done)

    if treatment.layer != layer { continue }
    jobs = work.spans_where(it => it == treatment)
    folded = folded.repaint(jobs, spot => spot.raised(treatment, :folded))
  }

  folded
}

// Each band that has a treatment is one job.
fn fold_work(work: Strip<Treatment?>, limit: FoldLimit) -> Strip<Treatment?> {
  claim result.length == work.length
  claim every meter in 0..work.length { is_kept_or_raised(result.at(meter), work.at(meter)) }

  // A job that's long enough keeps its treatment.
  claim every job in work.bands {
    if job.span.length() >= limit {
      every meter in job.span.from..job.span.to { result.at(meter) == some(job.value) }
    }
  }

  // Each job has a meter whose treatment it took.
  claim every job in result.bands {
    any meter in job.span.from..job.span.to { work.at(meter) == some(job.value) }
  }

  // No short job is left beside heavier work.
  claim every job in 0..result.bands.size { not can_fold(result.bands, job, limit) }

  var folded = work
  while next_fold(folded.bands, limit) is some(fold) {
    decreases folded.bands.size
    invariant every job in work.bands {
      if job.span.length() >= limit {
        every meter in job.span.from..job.span.to { folded.at(meter) == some(job.value) }
      }
    }

    // The work changes at each end of a short job, so no part of a long one is in it.
    proof folded.bands_are_runs()

    folded.set_band(fold.job, folded.bands[fold.into].value)
  }

  folded
}

spec fn is_kept_or_raised(after: Treatment??, before: Treatment??) -> Bool {
  after == before
    or (after is some(some(now)) and before is some(some(was)) and now.weight > was.weight)
}

spec fn can_fold_into(bands: [Band<Treatment?>], job: Int, into: Int, limit: Int) -> Bool {
  0 <= job < bands.size
    and 0 <= into < bands.size
    and (into == job - 1 or into == job + 1)
    and bands[job].value is not none
    and bands[job].span.length() < limit
    and weight_of(bands[into].value) > weight_of(bands[job].value)
}

spec fn can_fold(bands: [Band<Treatment?>], job: Int, limit: Int) -> Bool {
  can_fold_into(bands, job, job - 1, limit) or can_fold_into(bands, job, job + 1, limit)
}

// These are the positions of two bands that meet.
data Fold { job: Int, into: Int }

// The shortest job that can be folded goes first, and of equal ones the nearest to the road's
// start.
fn next_fold(bands: [Band<Treatment?>], limit: FoldLimit) -> Fold? {
  claim if result is some(fold) {
    can_fold_into(bands, fold.job, fold.into, limit)
  } else {
    every job in 0..bands.size { not can_fold(bands, job, limit) }
  }

  var next: Fold? = none, shortest: Int = limit
  for job, band in bands {
    invariant shortest <= limit and (next is not none or shortest == limit)

    if band.span.length() < shortest and neighbor_to_join(bands, job) is some(into) {
      next = Fold { job, into }
      shortest = band.span.length()
    }
  }

  next
}

// Of two that could take a job, the longer does, and of equal ones the nearer to the road's start.
fn neighbor_to_join(bands: [Band<Treatment?>], job: Int) -> Int? {
  work = try bands[job].value
  (before, after) = (job - 1, job + 1)
  match (length_if_heavier(bands, before, work), length_if_heavier(bands, after, work)) {
    (some(first), some(second)) => if first >= second { before } else { after }
    (some(_), none) => before
    (none, some(_)) => after
    (none, none) => none
  }
}

fn length_if_heavier(bands: [Band<Treatment?>], index: Int, work: Treatment) -> Int? {
  band = try bands.get(index)
  if weight_of(band.value) > work.weight { band.span.length() } else { none }
}
