// What it means for a layer to have been folded, in terms of its meters and its jobs. None of this
// calls folding.stet, which is proved to meet it.
import ./span { Span }
import ./spot { Spot, is_job }
import ./strip { Strip }
import ./treatment { Treatment, weight_of }

pub spec fn is_folded_from(after: Strip<Spot>, before: Strip<Spot>, limit: Int) -> Bool {
  keeps_the_meters(after, before)
    and keeps_long_jobs(after, before, limit)
    and invents_no_job(after, before)
    and leaves_none_to_fold(after, limit)
}

// Each meter has the same findings as before. It has work just if it did, and none that's lighter.
pub spec fn keeps_the_meters(after: Strip<Spot>, before: Strip<Spot>) -> Bool {
  after.length == before.length and every meter in 0..before.length {
    after.at(meter) is some(now)
      and before.at(meter) is some(was)
      and now.condition == was.condition
      and now.verdict == was.verdict
      and now.work?.layer == was.work?.layer
      and weight_of(now.work) >= weight_of(was.work)
  }
}

pub spec fn keeps_long_jobs(after: Strip<Spot>, before: Strip<Spot>, limit: Int) -> Bool {
  every span: Span {
    every work: Treatment {
      if is_job(before, span, work) and span.length() >= limit {
        every meter in span.from..span.to { after.at(meter)?.work == work }
      }
    }
  }
}

pub spec fn invents_no_job(after: Strip<Spot>, before: Strip<Spot>) -> Bool {
  every span: Span {
    every work: Treatment {
      if is_job(after, span, work) {
        any meter in span.from..span.to { before.at(meter)?.work == work }
      }
    }
  }
}

pub spec fn leaves_none_to_fold(spots: Strip<Spot>, limit: Int) -> Bool {
  every span: Span {
    every work: Treatment {
      if is_job(spots, span, work) and span.length() < limit {
        weight_of(spots.at(span.from - 1)?.work) <= work.weight
          and weight_of(spots.at(span.to)?.work) <= work.weight
      }
    }
  }
}
