// A strip gives one value to every meter of a road. The survey's findings, the treatments and the
// lanes of the diagram are all strips.
import ./span { Meter, Span, any_road, are_separate, next_edge }

pub data Band<T> { span: Span, value: T }

pub type Strip<T: Equal + Copy + Owned> {
  pub readonly bands: List<Band<T>>,
  pub readonly length: Meter,
}
  // The bands run from the start of the road to its end, with no holes.
  claim if @bands.is_empty() {
    @length == 0
  } else {
    @bands[0].span.from == 0 and @bands[@bands.size - 1].span.to == @length
  }
  claim every i in 1..@bands.size { @bands[i - 1].span.to == @bands[i].span.from }
  // No meter is in two bands.
  claim every j in 0..@bands.size {
    every i in 0..j { @bands[i].span.to <= @bands[j].span.from }
  }
  // This keeps a sum over the bands from overflowing.
  claim @bands.size <= @length
  // A band ends only where the value changes.
  claim every i in 1..@bands.size { @bands[i - 1].value != @bands[i].value }

pub fn Strip.new<T: Equal + Copy + Owned>() -> Strip<T> { Strip { bands: [], length: 0 } }

// Returns the value at a meter, or none if that's off the road.
pub fn Strip.at(self, meter: Int) -> T? {
  claim (result is not none) == (0 <= meter < @length)
  claim every band in @bands {
    if band.span.has(meter) { result == band.value }
  }

  @bands.first_where(band => band.span.has(meter))?.value
}

// All of the span has this value, and the meter on either side of it doesn't.
pub spec fn Strip.has_run(self, span: Span, value: T) -> Bool {
  (every meter in span.from..span.to { @at(meter) == some(value) })
    and @at(span.from - 1) != some(value)
    and @at(span.to) != some(value)
}

pub proof fn Strip.bands_are_runs(self) {
  claim every band in @bands { @has_run(band.span, band.value) }
}

pub proof fn Strip.run_is_a_band(self, span: Span, value: T) {
  require @has_run(span, value)
  claim any band in @bands { band.span == span and band.value == value }

  @bands_are_runs()
  prove @at(span.from) == some(value)
  prove any band in @bands { band.span.has(span.from) }
}

// Carries the strip on as far as `to`, with this value.
pub fn Strip.extend(edit self, to: Meter, value: T) {
  require to > @length
  claim @length == to
  claim every meter in 0..old @length { @at(meter) == (old self).at(meter) }
  claim every meter in old @length..to { @at(meter) == value }

  var from = @length
  if @bands.last() is some(last) and last.value == value {
    from = last.span.from
    @bands.pop()
  }

  @bands.push(Band { span: Span { from, to }, value })
  @length = to
}

// Gives one band another value, which makes it one with any neighbor that has the same.
pub fn Strip.set_band(edit self, index: Int, value: T) {
  require 0 <= index < @bands.size
  spec changed = (old @bands)[index].span
  claim @length == old @length
  claim every meter in 0..@length {
    @at(meter) == if changed.has(meter) { some(value) } else { (old self).at(meter) }
  }

  // If it takes a neighbor's value, bands only grow, and there are fewer of them.
  claim if (old @bands).get(index - 1)?.value == some(value)
      or (old @bands).get(index + 1)?.value == some(value) {
    @bands.size < old @bands.size and every band in @bands {
      any was in old @bands { was.value == band.value and band.span.contains(was.span) }
    }
  }

  first = if index > 0 and @bands[index - 1].value == value { index - 1 } else { index }
  last = if index + 1 < @bands.size and @bands[index + 1].value == value {
    index + 1
  } else {
    index
  }

  span = Span { from: @bands[first].span.from, to: @bands[last].span.to }
  @bands.remove_range(first, last)
  @bands[first] = Band { span, value }
}

// Converts each meter's value. Neighbors that come out the same become one band.
pub fn Strip.map<T, R: Equal + Copy + Owned>(self, convert: pure fn(T) -> R) -> Strip<R> {
  claim result.length == @length
  claim every meter in 0..@length { result.at(meter) == @at(meter).map(convert) }

  var mapped = Strip<R>.new()
  for i, band in @bands {
    invariant mapped.length == if i == 0 { 0 } else { @bands[i - 1].span.to }
    invariant every meter in 0..mapped.length { mapped.at(meter) == @at(meter).map(convert) }

    mapped.extend(band.span.to, convert(band.value))
  }

  mapped
}

// Changes the value of each meter that's in one of the spans, which may overlap.
pub fn Strip.repaint(self, spans: [Span], change: pure fn(T) -> T) -> Strip<T> {
  claim result.length == @length
  claim every meter in 0..@length { result.at(meter) == @repainted_at(meter, spans, change) }

  var painted = Strip<T>.new()
  for i, band in @bands {
    invariant painted.length == if i == 0 { 0 } else { @bands[i - 1].span.to }
    invariant every meter in 0..painted.length {
      painted.at(meter) == @repainted_at(meter, spans, change)
    }

    while painted.length < band.span.to {
      from = painted.length
      is_inside = spans.any(span => span.has(from))
      value = if is_inside { change(band.value) } else { band.value }
      painted.extend(next_edge(spans, from, band.span.to), value)
    }
  }

  painted
}

pub spec fn Strip.repainted_at(self, meter: Int, spans: [Span], change: pure fn(T) -> T) -> T? {
  if spans.any(span => span.has(meter)) { @at(meter).map(change) } else { @at(meter) }
}

// Returns the longest unbroken stretches whose values pass the test, in order.
pub fn Strip.spans_where(self, is_wanted: pure fn(T) -> Bool) -> List<Span> {
  claim are_separate(result)
  claim every meter in 0..@length {
    if @at(meter).map(is_wanted) == true { result.any(span => span.has(meter)) }
  }

  claim every span in result {
    every meter in span.from..span.to { @at(meter).map(is_wanted) == true }
  }

  marked = @map(is_wanted)
  spans = marked.bands.filter(band => band.value).map(band => band.span)
  prove every band in marked.bands {
    if band.value { spans.has(band.span) }
  }

  spans
}

// Counts the meters whose values pass the test, on the whole road or only `within` a part of it.
pub fn Strip.meters_where(self, is_wanted: pure fn(T) -> Bool, within: Span = any_road) -> Int {
  @total(within, value => if is_wanted(value) { 1 } else { 0 })
}

// Adds up an amount for each meter of the road that's `within` a span.
pub fn Strip.total(self, within: Span, amount_of: pure fn(T) -> Int) -> Int {
  claim result == @total_by_meter(within.from, min(within.to, @length), amount_of)

  var total = 0
  for i, band in @bands {
    invariant total == @total_by_meter(within.from, min(within.to, @end_of(i)), amount_of)

    amount = amount_of(band.value)

    // Every meter of a band has the same amount, so they can be added all at once.
    spec from = max(within.from, band.span.from)
    spec to = min(within.to, band.span.to)
    prove if from < to {
      @total_by_meter(within.from, to, amount_of) == total + (to - from) * amount
    } by {
      range_list_join(within.from, from, to)
      sum_bounds(range_list(from, to), meter => @at(meter).map(amount_of) else 0, amount, amount)
    }

    total += band.span.meters_shared(within) * amount
  }

  total
}

pub spec fn Strip.total_by_meter(self, from: Int, to: Int, amount_of: pure fn(T) -> Int) -> Int {
  range_list(from, to).sum(meter => @at(meter).map(amount_of) else 0)
}

// Where the first `count` bands end.
spec fn Strip.end_of(self, count: Int) -> Int {
  if count == 0 { 0 } else { @bands[count - 1].span.to }
}
