// Joins pieces into stretches that are worth sending a crew to, by bridging short gaps and
// lengthening short jobs, toward each other first and then outward. Both only ever add work.
import ./clauses { Clause, longest_gap, minimum_length }
import ./span { Meter, Span, are_separate }
import ./spot { Reason, Spot }
import ./strip { Strip }
import ./terms { joins }
import ./treatment { Layer, Treatment, weight_of }

// Heavier work is settled first, since lighter work has to fit around it.
pub fn join(pieces: Strip<Spot>, clauses: [Clause], layer: Layer) -> Strip<Spot> {
  claim builds_on(result, pieces, layer, work => clauses.any(clause => joins(clause, work)))

  var joined = pieces
  for treatment in Treatment.all.sorted_by(it => -it.weight) {
    // Each pass only raises work, so what holds of one holds of them all.
    invariant builds_on(joined, pieces, layer, work => clauses.any(clause => joins(clause, work)))

    if treatment.layer != layer { continue }
    (gap, minimum) = (longest_gap(clauses, treatment), minimum_length(clauses, treatment))
    bridged = raise(joined, short_gaps(joined, treatment, gap), treatment, :bridged)
    grown = raise(bridged, longer_jobs(bridged, treatment, minimum), treatment, :lengthened)

    // A job that has grown may now be close to its neighbor.
    joined = raise(grown, short_gaps(grown, treatment, gap), treatment, :bridged)
  }

  joined
}

// Each meter has the same findings as before, and either the same work or another of its layer's
// that may be added.
pub spec fn builds_on(
  after: Strip<Spot>,
  before: Strip<Spot>,
  layer: Layer,
  may_add: pure fn(Treatment) -> Bool,
) -> Bool {
  after.length == before.length and every meter in 0..before.length {
    after.at(meter) is some(now)
      and before.at(meter) is some(was)
      and now.condition == was.condition
      and now.verdict == was.verdict
      and (now.work == was.work
        or (now.work is some(work) and work.layer == layer and may_add(work)))
  }
}

fn raise(spots: Strip<Spot>, spans: [Span], treatment: Treatment, reason: Reason) -> Strip<Spot> {
  require reason != :needed
  claim builds_on(
    result,
    spots,
    treatment.layer,
    work => work == treatment and not spans.is_empty(),
  )

  spots.repaint(spans, spot => spot.raised(treatment, reason))
}

// How a place looks to the crew that does one treatment.
type Ground = theirs | heavier | lighter | unknown

fn ground(spot: Spot, treatment: Treatment) -> Ground {
  if spot.verdict.is_unknown() { return :unknown }
  if spot.work == treatment { return :theirs }
  if weight_of(spot.work) > treatment.weight { :heavier } else { :lighter }
}

// A gap has the treatment on one side, and the same or heavier work on the other.
fn short_gaps(spots: Strip<Spot>, treatment: Treatment, longest: Meter) -> List<Span> {
  claim if longest == 0 { result.is_empty() }

  bands = spots.map(spot => ground(spot, treatment)).bands
  var gaps = List<Span>()
  for i in 1..bands.size - 1 {
    (before, band, after) = (bands[i - 1].value, bands[i], bands[i + 1].value)
    is_between_jobs = (before, after) is (:theirs, :theirs | :heavier) | (:heavier, :theirs)
    if band.value == :lighter and is_between_jobs and band.span.length() <= longest {
      gaps.push(band.span)
    }
  }

  gaps
}

// Returns what the short jobs should grow to. A job's room ends at unknown road, at heavier work or
// at an end of the road.
fn longer_jobs(spots: Strip<Spot>, treatment: Treatment, minimum: Meter) -> List<Span> {
  claim if minimum == 0 { result.is_empty() }

  jobs = spots.spans_where(spot => spot.work == treatment)
  var grown = List<Span>()
  for room in spots.spans_where(spot => spot.has_room_for(treatment)) {
    inside = jobs.filter(job => room.contains(job))
    grown += lengthen_all(inside, minimum, room).filter(job => not inside.has(job))
  }

  grown
}

// Returns what the jobs of one room become. They share their minimum before any of them grows.
fn lengthen_all(jobs: [Span], minimum: Meter, room: Span) -> List<Span> {
  proved require are_separate(jobs) and jobs.all(job => room.contains(job))

  // No job grows into another, or even up to it.
  claim are_separate(result)
  claim every job in jobs { result.any(grown => grown.contains(job)) }
  claim every job in result {
    room.contains(job) and job.length() >= min(minimum, room.length())
  }

  share_minimum(jobs, minimum)
    .map(job => if job.length() < minimum { lengthen(job, minimum, room) } else { job })
}

// Makes one job of two wherever the gap is no longer than what they lack between them. The
// shortest gap goes first, and of equal ones the nearest to the road's start.
fn share_minimum(jobs: [Span], minimum: Meter) -> List<Span> {
  proved require are_separate(jobs)
  claim are_separate(result)
  claim if minimum == 0 { result == jobs }
  claim every job in jobs { result.any(it => it.contains(job)) }
  claim every job in result {
    jobs.any(it => it.from == job.from) and jobs.any(it => it.to == job.to)
  }

  claim every i in 1..result.size { is_out_of_reach(result[i - 1], result[i], minimum) }

  var gaps = List<Span>()
  for i in 1..jobs.size { gaps.push(Span { from: jobs[i - 1].to, to: jobs[i].from }) }
  gaps.sort_by(gap => (gap.length(), gap.from))

  var shared: List<Span> = jobs
  for done, gap in gaps {
    invariant are_separate(shared)
    invariant every waiting in gaps[done..] {
      any i in 1..shared.size {
        shared[i - 1].to == waiting.from and shared[i].from == waiting.to
      }
    }

    // Jobs only get longer, so a gap that was left open stays too long to fill.
    invariant every i in 1..shared.size {
      is_out_of_reach(shared[i - 1], shared[i], minimum)
        or gaps[done..].any(waiting => waiting.to == shared[i].from)
    }

    next = shared.partition_point(job => job.from < gap.to)
    (before, after) = (shared[next - 1], shared[next])
    if gap.length() <= shortfall(before, minimum) + shortfall(after, minimum) {
      shared[next - 1] = Span { from: before.from, to: after.to }
      shared.remove(next)
    }
  }

  shared
}

fn shortfall(job: Span, minimum: Meter) -> Int { max(0, minimum - job.length()) }

// The two would still be apart if each put all that it lacks on the side that faces the other.
spec fn is_out_of_reach(before: Span, after: Span, minimum: Meter) -> Bool {
  max(before.to, before.from + minimum) < min(after.from, after.to - minimum)
}

// Grows a job evenly at both ends, and slides it along if one end runs out of room.
fn lengthen(job: Span, minimum: Meter, room: Span) -> Span {
  require room.contains(job) and job.length() < minimum
  claim room.contains(result) and result.contains(job)
  claim result.length() == min(minimum, room.length())

  if room.length() <= minimum { return room }
  centered = job.from - (minimum - job.length()) / 2
  from = centered.clamp(room.from, room.to - minimum)
  Span { from, to: from + minimum }
}
