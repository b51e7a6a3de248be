// The rules that a supervisor relies on, from the readings and clauses that go in to the work list
// that comes out. Each is proved for every road, every set of clauses and every meter, and is
// worded in the terms of terms.stet.
import ./clauses { Clause }
import ./folding { FoldLimit }
import ./folding_terms { is_folded_from }
import ./gravel { Gravelling }
import ./plan { Plan }
import ./reach
import ./span { Meter }
import ./spot { is_job }
import ./survey { Reading, condition_at }
import ./terms {
  calls_for_work, covers, found, is_as_good, is_asked_for, is_in_a_job, is_right_order, is_sound,
  layer_needed, needs_work, layer_measured_by, layer_treated_by,
}
import ./treatment { Layer }
import ./work_list { Item }

// No meter is in two of the list's surface jobs, or in two of its drainage jobs.
pub proof fn one_treatment_a_meter(
  readings: [Reading],
  length: Meter,
  clauses: [Clause],
  fold_limit: FoldLimit,
  gravelling: Gravelling,
  meter: Int,
) {
  spec jobs = work_list.list(Plan(readings, length, clauses, fold_limit), clauses, gravelling)

  claim every i, a in jobs {
    every j, b in jobs {
      if i != j and covers(a.span, meter) and covers(b.span, meter) {
        layer_treated_by(a.treatment) != layer_treated_by(b.treatment)
      }
    }
  }
}

// Wherever a clause calls for a treatment, the list has a job of that treatment or a heavier one.
pub proof fn never_downgraded(
  readings: [Reading],
  length: Meter,
  clauses: [Clause],
  fold_limit: FoldLimit,
  gravelling: Gravelling,
  clause: Clause,
  meter: Int,
) {
  require 0 <= meter < length
  require clauses.has(clause) and calls_for_work(clause, condition_at(readings, meter))

  spec needed = clause.treatment
  spec plan = Plan(readings, length, clauses, fold_limit)

  claim any job in work_list.list(plan, clauses, gravelling) {
    covers(job.span, meter) and is_as_good(job.treatment, needed)
  }

  prove plan.spots(needed.layer).at(meter)?.work is some(work)
    and work.layer == needed.layer
    and work.weight >= needed.weight
}

// A meter gets only a treatment that a clause calls for there, or that a clause joins, unless it's
// from a job that was short enough to fold. Even then, some meter of its job has the treatment so.
pub proof fn no_work_unasked(
  readings: [Reading],
  length: Meter,
  clauses: [Clause],
  fold_limit: FoldLimit,
  gravelling: Gravelling,
  job: Item,
  meter: Int,
) {
  require work_list.list(Plan(readings, length, clauses, fold_limit), clauses, gravelling).has(job)
  require covers(job.span, meter)

  spec unfolded = Plan(readings, length, clauses, 0)

  claim meter < length
  claim is_asked_for(clauses, job.treatment, condition_at(readings, meter))
    or any short in work_list.list(unfolded, clauses, gravelling) {
      covers(short.span, meter)
        and layer_treated_by(short.treatment) == layer_treated_by(job.treatment)
        and short.span.to - short.span.from < fold_limit
    }

  claim any source in job.span.from..job.span.to {
    is_asked_for(clauses, job.treatment, condition_at(readings, source))
  }

  spec layer = job.treatment.layer
  spec spots = Plan(readings, length, clauses, fold_limit).spots(layer)
  prove is_folded_from(spots, unfolded.spots(layer), fold_limit)
  prove is_job(spots, job.span, job.treatment)
  prove spots.at(meter)?.work == job.treatment
  prove unfolded.spots(layer).at(meter)?.work?.layer == layer
  proof listed_as_planned(unfolded, clauses, gravelling, layer, meter)
  prove any place in job.span.from..job.span.to {
    unfolded.spots(layer).at(place)?.work == job.treatment
  }

  prove every place in job.span.from..job.span.to {
    if unfolded.spots(layer).at(place)?.work == job.treatment {
      is_asked_for(clauses, job.treatment, condition_at(readings, place))
    }
  }
}

// Folding never changes which meters are in a job.
pub proof fn folding_keeps_the_meters(
  readings: [Reading],
  length: Meter,
  clauses: [Clause],
  fold_limit: FoldLimit,
  gravelling: Gravelling,
  layer: Layer,
  meter: Int,
) {
  spec folded = Plan(readings, length, clauses, fold_limit)
  spec unfolded = Plan(readings, length, clauses, 0)

  claim is_in_a_job(work_list.list(folded, clauses, gravelling), layer, meter)
    == is_in_a_job(work_list.list(unfolded, clauses, gravelling), layer, meter)

  prove is_folded_from(folded.spots(layer), unfolded.spots(layer), fold_limit)
  proof listed_as_planned(folded, clauses, gravelling, layer, meter)
  proof listed_as_planned(unfolded, clauses, gravelling, layer, meter)
}

// The figure for folding never changes what a clause says that it affects.
pub proof fn folding_keeps_each_reach(
  readings: [Reading],
  length: Meter,
  clauses: [Clause],
  fold_limit: FoldLimit,
  clause: Clause,
) {
  spec folded = Plan(readings, length, clauses, fold_limit)
  spec unfolded = Plan(readings, length, clauses, 0)

  claim reach.stretches(folded, clauses, clause) == reach.stretches(unfolded, clauses, clause)
  claim reach.meters_outweighed(folded, clause) == reach.meters_outweighed(unfolded, clause)
}

// A job that's shorter than the figure is never left end to end with a heavier one.
pub proof fn short_jobs_are_folded(
  readings: [Reading],
  length: Meter,
  clauses: [Clause],
  fold_limit: FoldLimit,
  gravelling: Gravelling,
  short: Item,
  other: Item,
) {
  spec plan = Plan(readings, length, clauses, fold_limit)

  require work_list.list(plan, clauses, gravelling).has(short)
  require work_list.list(plan, clauses, gravelling).has(other)
  require short.span.to - short.span.from < fold_limit
  require short.span.to == other.span.from or other.span.to == short.span.from

  claim not is_as_good(other.treatment, short.treatment)

  prove is_job(plan.spots(short.treatment.layer), short.span, short.treatment)
  prove is_job(plan.spots(other.treatment.layer), other.span, other.treatment)
}

// A meter with no readings is unknown on both layers, and is in no job.
pub proof fn unsurveyed_is_unknown(
  readings: [Reading],
  length: Meter,
  clauses: [Clause],
  fold_limit: FoldLimit,
  gravelling: Gravelling,
  layer: Layer,
  meter: Int,
) {
  require 0 <= meter < length
  require every reading in readings { not covers(reading.span, meter) }

  spec plan = Plan(readings, length, clauses, fold_limit)

  claim plan.spots(layer).at(meter) is some(spot) and spot.verdict.is_unknown()
  claim any stretch in plan.unknown(layer) { covers(stretch, meter) }
  claim every job in work_list.list(plan, clauses, gravelling) { not covers(job.span, meter) }
}

// Whoever reads the work list takes what it leaves out to be sound, and that's safe.
pub proof fn what_is_left_out_is_sound(
  readings: [Reading],
  length: Meter,
  clauses: [Clause],
  fold_limit: FoldLimit,
  gravelling: Gravelling,
  layer: Layer,
  meter: Int,
) {
  require 0 <= meter < length

  spec plan = Plan(readings, length, clauses, fold_limit)

  claim is_sound(clauses, layer, condition_at(readings, meter))
    or plan.unknown(layer).any(stretch => covers(stretch, meter))
    or work_list.list(plan, clauses, gravelling)
      .any(job => covers(job.span, meter) and layer_treated_by(job.treatment) == layer)

  proof listed_as_planned(plan, clauses, gravelling, layer, meter)
}

// The unknown stretches have every meter that's neither sound nor known to need work, and no other.
pub proof fn unknown_is_listed(
  readings: [Reading],
  length: Meter,
  clauses: [Clause],
  fold_limit: FoldLimit,
  layer: Layer,
  meter: Int,
) {
  spec condition = condition_at(readings, meter)
  spec is_listed = any stretch in Plan(readings, length, clauses, fold_limit).unknown(layer) {
    covers(stretch, meter)
  }

  claim is_listed
    == (0 <= meter < length
      and not is_sound(clauses, layer, condition)
      and not needs_work(clauses, layer, condition))
}

// A meter that lacks even one of a layer's readings is never called sound.
pub proof fn sound_was_surveyed(
  readings: [Reading],
  length: Meter,
  clauses: [Clause],
  fold_limit: FoldLimit,
  measure: survey.Measure,
  meter: Int,
) {
  require every reading in readings {
    not (reading.measure == measure and covers(reading.span, meter))
  }

  claim if Plan(readings, length, clauses, fold_limit).spots(layer_measured_by(measure)).at(meter)
      is some(spot) {
    not spot.verdict.is_surveyed and not spot.verdict.is_sound()
  }
}

// A reading can be set aside only for a later one, or for one of the same day that's as bad or
// worse.
pub proof fn no_reading_is_ignored(readings: [Reading], reading: Reading, meter: Int) {
  require readings.has(reading) and covers(reading.span, meter)

  claim any counted in readings {
    counted.measure == reading.measure
      and covers(counted.span, meter)
      and found(condition_at(readings, meter), reading.measure) == counted.amount
      and counted.date >= reading.date
      and (counted.date > reading.date or match reading.measure {
        :gravel => counted.amount <= reading.amount
        :ruts | :ditches => counted.amount >= reading.amount
      })
  }
}

// A job of new gravel has an order that covers every meter of it, however short its pieces are.
pub proof fn gravel_is_enough(
  readings: [Reading],
  length: Meter,
  clauses: [Clause],
  fold_limit: FoldLimit,
  gravelling: Gravelling,
  job: Item,
) {
  require work_list.list(Plan(readings, length, clauses, fold_limit), clauses, gravelling).has(job)

  spec meters = range_list(job.span.from, job.span.to)
  spec layers = meters.sum(meter => layer_needed(gravelling, condition_at(readings, meter)))

  claim (job.gravel is not none) == (job.treatment == :new_gravel)
  claim if job.gravel is some(order) { is_right_order(order, gravelling, layers) }

  spec plan = Plan(readings, length, clauses, fold_limit)
  prove job.is_ordered_for(plan, gravelling)

  // The job's last meter has work, so all of the job is on the road.
  prove plan.spots(job.treatment.layer).at(job.span.to - 1)?.work == job.treatment
  prove layers == gravelling.layers_along(plan.pieces, job.span)
}

// The list has a job over a meter just where the plan has work, and it's the whole of that work.
proof fn listed_as_planned(
  plan: Plan,
  clauses: [Clause],
  gravelling: Gravelling,
  layer: Layer,
  meter: Int,
) {
  spec jobs = work_list.list(plan, clauses, gravelling)
  spec spots = plan.spots(layer)

  claim is_in_a_job(jobs, layer, meter) == (spots.at(meter)?.work is not none)
  claim if spots.at(meter)?.work is some(work) {
    any job in jobs {
      covers(job.span, meter) and job.treatment == work and is_job(spots, job.span, work)
    }
  }
}
