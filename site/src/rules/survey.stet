// Survey readings, and how they're cut into pieces of road that are each in one condition.
import time
import ./span { Meter, Span, next_edge }
import ./strip { Strip }

// `limit` is the largest amount that a reading can have.
pub table Measure | label: Str       | unit: Str | limit: Int {
  gravel          | "Gravel depth"   | "mm"      | 500
  ruts            | "Rut depth"      | "mm"      | 500
  ditches         | "Ditch blockage" | "%"       | 100
}

pub type Amount = Int where 0 <= it <= 500

// Writes an amount with its unit, as in "40 mm" or "75%".
pub fn Measure.write(self, amount: Amount) -> Text {
  if @unit == "%" { "{amount}%" } else { "{amount} {@unit}" }
}

pub data Reading { measure: Measure, span: Span, amount: Amount, date: time.Date }
  where amount <= measure.limit

// What's known about one place. A measure is none where nobody has surveyed it.
pub data Condition { gravel: Amount? = none, ruts: Amount? = none, ditches: Amount? = none }

pub fn Condition.amount(self, measure: Measure) -> Amount? {
  match measure {
    :gravel => @gravel
    :ruts => @ruts
    :ditches => @ditches
  }
}

pub fn Condition.missing(self) -> List<Measure> {
  Measure.all.filter(measure => @amount(measure) is none)
}

// Thin gravel is bad, whereas ruts and blockages are bad when they're large.
pub fn Measure.severity(self, amount: Amount) -> Int {
  if self == :gravel { -amount } else { amount }
}

fn Reading.severity(self) -> Int { @measure.severity(@amount) }

// A later survey replaces an earlier one. Between readings of the same day, the worse one counts.
pub fn Reading.overrules(self, other: Reading) -> Bool {
  @date > other.date or (@date == other.date and @severity() > other.severity())
}

// Returns the readings of any measure that were taken over this meter.
pub fn readings_at(readings: [Reading], meter: Int) -> List<Reading> {
  readings.filter(reading => reading.span.has(meter))
}

// Returns the one that counts for a measure, out of readings that were taken over the same place.
pub fn prevailing(rivals: [Reading], measure: Measure) -> Reading? {
  claim (result is none) == rivals.all(rival => rival.measure != measure)
  claim if result is some(winner) { rivals.has(winner) and winner.measure == measure }
  claim if result is some(winner) {
    every rival in rivals {
      if rival.measure == measure { not rival.overrules(winner) }
    }
  }

  var best: Reading? = none
  for rival in rivals {
    if rival.measure != measure { continue }
    if best is some(leader) and not rival.overrules(leader) { continue }
    best = rival
  }

  best
}

pub fn condition_at(readings: [Reading], meter: Int) -> Condition {
  // An amount is known just where a reading of its measure was taken.
  claim every measure: Measure {
    (result.amount(measure) is not none)
      == readings.any(reading => reading.measure == measure and reading.span.has(meter))
  }

  rivals = readings_at(readings, meter)
  Condition {
    gravel: prevailing(rivals, :gravel)?.amount,
    ruts: prevailing(rivals, :ruts)?.amount,
    ditches: prevailing(rivals, :ditches)?.amount,
  }
}

// Cuts the road wherever its condition changes. The readings may come in any order.
pub fn cut(readings: [Reading], length: Meter) -> Strip<Condition> {
  claim result.length == length
  claim every meter in 0..length { result.at(meter) == condition_at(readings, meter) }

  spans = readings.map(reading => reading.span)
  var pieces = Strip<Condition>.new()
  while pieces.length < length {
    invariant every meter in 0..pieces.length { pieces.at(meter) == condition_at(readings, meter) }

    from = pieces.length
    to = next_edge(spans, from, length)
    prove every meter in from..to {
      condition_at(readings, meter) == condition_at(readings, from)
    } by {
      filter_same(readings, it => it.span.has(meter), it => it.span.has(from))
    }

    pieces.extend(to, condition_at(readings, from))
  }

  pieces
}
