// The steps that carry what `fold_work` claims of its bands over to the spots and their jobs.
part of folding

// `work` has a value for each spot, which is its own treatment or a heavier one. All are of this
// layer.
spec fn can_be_raised(spots: Strip<Spot>, work: Strip<Treatment?>, layer: Layer) -> Bool {
  work.length == spots.length and every meter in 0..spots.length {
    is_kept_or_raised(work.at(meter), some(spots.at(meter)?.work))
      and (if work.at(meter) is some(some(given)) { given.layer == layer })
      and (if spots.at(meter)?.work is some(own) { own.layer == layer })
  }
}

// Each spot keeps its findings, and has the treatment that `work` gives it.
spec fn is_raised_to(after: Strip<Spot>, before: Strip<Spot>, work: Strip<Treatment?>) -> Bool {
  is_partly_raised(after, before, work, Treatment.all.size)
}

// `raise_to` goes through `Treatment.all`, and `Int(it)` is a treatment's position in that list. So
// once `done` of them have had their turn, a spot has its new treatment just if `Int(it) < done`.
spec fn is_partly_raised(
  after: Strip<Spot>,
  before: Strip<Spot>,
  work: Strip<Treatment?>,
  done: Int,
) -> Bool {
  after.length == before.length and every meter in 0..before.length {
    after.at(meter) is some(now)
      and before.at(meter) is some(was)
      and work.at(meter) is some(given)
      and now.condition == was.condition
      and now.verdict == was.verdict
      and now.work == if given is some(it) and Int(it) < done { given } else { was.work }
  }
}

proof fn folding_bands_folds_jobs(
  folded: Strip<Spot>,
  spots: Strip<Spot>,
  unfolded: Strip<Treatment?>,
  layer: Layer,
  limit: FoldLimit,
) {
  spec work = fold_work(unfolded, limit)

  require is_work_of(unfolded, spots)
  require can_be_raised(spots, work, layer) and is_raised_to(folded, spots, work)

  claim is_folded_from(folded, spots, limit)

  jobs_are_bands(spots, unfolded)
  jobs_are_bands(folded, work)
  prove folding_terms.keeps_the_meters(folded, spots)
  prove folding_terms.keeps_long_jobs(folded, spots, limit)
  prove folding_terms.invents_no_job(folded, spots)
  prove folding_terms.leaves_none_to_fold(folded, limit)
}

spec fn is_work_of(work: Strip<Treatment?>, spots: Strip<Spot>) -> Bool {
  work.length == spots.length
    and every meter in 0..spots.length { work.at(meter) == some(spots.at(meter)?.work) }
}

proof fn jobs_are_bands(spots: Strip<Spot>, work: Strip<Treatment?>) {
  require is_work_of(work, spots)
  claim every span: Span {
    every treatment: Treatment {
      if is_job(spots, span, treatment) {
        any job in work.bands { job.span == span and job.value == treatment }
      }
    }
  } by {
    if is_job(spots, span, treatment) { work.run_is_a_band(span, treatment) }
  }
}
