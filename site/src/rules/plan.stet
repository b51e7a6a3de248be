// The whole of planning: cut the road, apply the clauses, join the pieces, fold in the short jobs
// and list the jobs.
import ./clauses { Clause }
import ./folding { FoldLimit, fold_short_jobs }
import ./folding_terms { is_folded_from }
import ./joining
import ./span { Meter, Span }
import ./spot { Spot, is_job }
import ./strip { Strip }
import ./survey { Condition, Reading, condition_at }
import ./treatment { Layer, Treatment }

pub data Job { span: Span, treatment: Treatment }

pub type Plan {
  pub readonly pieces: Strip<Condition>,
  surface: Strip<Spot>,
  drainage: Strip<Spot>,
  unfolded_surface: Strip<Spot>,
  unfolded_drainage: Strip<Spot>,
}
  // A layer has only its own kinds of work.
  claim every meter in 0..@surface.length { @surface.at(meter)?.work?.layer != :drainage }
  claim every meter in 0..@drainage.length { @drainage.at(meter)?.work?.layer != :surface }

pub fn Plan.new(
  readings: [Reading],
  length: Meter,
  clauses: [Clause],
  fold_limit: FoldLimit,
) -> Plan {
  claim never panics
  claim terminates
  claim every layer: Layer { result.spots(layer).length == length }
  claim result.pieces.length == length
  claim every meter in 0..length { result.pieces.at(meter) == condition_at(readings, meter) }

  // Each meter keeps the verdict on its own readings, and gets work of its own layer.
  claim every layer: Layer {
    every meter in 0..length {
      result.spots(layer).at(meter) is some(spot)
        and spot.follows(clauses, layer, condition_at(readings, meter))
    }
  }

  // Folding comes after all other joining, and at 0 leaves that just as it was.
  claim every layer: Layer {
    joined = plan_layer(survey.cut(readings, length), clauses, layer)
    identical(result.unfolded_spots(layer), joined)
      and is_folded_from(result.spots(layer), joined, fold_limit)
      and if fold_limit == 0 { result.spots(layer) == joined }
  }

  pieces = survey.cut(readings, length)
  unfolded_surface = plan_layer(pieces, clauses, :surface)
  unfolded_drainage = plan_layer(pieces, clauses, :drainage)
  Plan {
    pieces,
    surface: fold_short_jobs(unfolded_surface, :surface, fold_limit),
    drainage: fold_short_jobs(unfolded_drainage, :drainage, fold_limit),
    unfolded_surface,
    unfolded_drainage,
  }
}

fn plan_layer(pieces: Strip<Condition>, clauses: [Clause], layer: Layer) -> Strip<Spot> {
  claim result.length == pieces.length
  claim every meter in 0..pieces.length {
    result.at(meter) is some(spot)
      and pieces.at(meter) is some(condition)
      and spot.follows(clauses, layer, condition)
      and spot.is_needed_or_joined(clauses)
  }

  joining.join(pieces.map(condition => Spot(clauses, layer, condition)), clauses, layer)
}

pub fn Plan.spots(self, layer: Layer) -> read Strip<Spot> {
  match layer {
    :surface => @surface
    :drainage => @drainage
  }
}

// A layer as the clauses left it, before any job was folded.
pub fn Plan.unfolded_spots(self, layer: Layer) -> read Strip<Spot> {
  match layer {
    :surface => @unfolded_surface
    :drainage => @unfolded_drainage
  }
}

pub fn Plan.unknown(self, layer: Layer) -> List<Span> {
  spec spots = @spots(layer)

  // The stretches have all of the unknown road, and no other.
  claim every meter in 0..spots.length {
    if spots.at(meter) is some(spot) and spot.verdict.is_unknown() {
      result.any(span => span.has(meter))
    }
  }

  claim every span in result {
    every meter in span.from..span.to {
      spots.at(meter) is some(spot) and spot.verdict.is_unknown()
    }
  }

  @spots(layer).spans_where(spot => spot.verdict.is_unknown())
}

// A job is an unbroken stretch of one treatment.
pub fn Plan.jobs(self, layer: Layer) -> List<Job> {
  spec spots = @spots(layer)

  // The jobs are in order along the road, and don't overlap.
  claim every j in 0..result.size {
    every i in 0..j { result[i].span.to <= result[j].span.from }
  }

  // They have all of the work that was planned, and no other.
  claim every meter in 0..spots.length {
    if spots.at(meter)?.work is some(work) {
      result.any(job => job.span.has(meter) and job.treatment == work)
    }
  }

  claim every job in result {
    every meter in job.span.from..job.span.to { spots.at(meter)?.work == job.treatment }
  }

  claim every job in result { job.treatment.layer == layer }
  claim every job in result { is_job(spots, job.span, job.treatment) }

  bands = @spots(layer).map(spot => spot.work).bands
  prove every band in bands {
    if band.value is some(treatment) { is_job(spots, band.span, treatment) }
  }

  var jobs = List<Job>()
  for i, band in bands {
    invariant every job in jobs { is_job(spots, job.span, job.treatment) }
    invariant every done in bands[..i] {
      if done.value is some(treatment) { jobs.has(Job { span: done.span, treatment }) }
    }

    if band.value is some(treatment) { jobs.push(Job { span: band.span, treatment }) }
  }

  jobs
}
