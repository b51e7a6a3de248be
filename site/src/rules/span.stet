// Places and stretches along a road, in whole meters from its start.

// Rural roads are far shorter than this. The limit catches a distance typed with an extra digit.
pub const longest_road = 200_000

pub type Meter = Int where 0 <= it <= longest_road

// A span includes its `from` and stops just short of its `to`, so two spans that meet end to end
// have no meter in common.
pub data Span { from: Meter, to: Meter } where from < to

pub const any_road = Span { from: 0, to: longest_road }

pub fn Span.length(self) -> Int { @to - @from }

pub fn Span.has(self, meter: Int) -> Bool { @from <= meter < @to }

pub fn Span.contains(self, other: Span) -> Bool { @from <= other.from and other.to <= @to }

pub fn Span.overlaps(self, other: Span) -> Bool { @from < other.to and other.from < @to }

pub fn Span.meters_shared(self, other: Span) -> Meter {
  max(0, min(@to, other.to) - max(@from, other.from))
}

// The spans are in order along the road, with at least a meter between any two.
pub spec fn are_separate(spans: [Span]) -> Bool {
  every j in 0..spans.size {
    every i in 0..j { spans[i].to < spans[j].from }
  }
}

// Returns the first place after `from` where one of the spans starts or ends, or `limit` if that
// comes sooner.
pub fn next_edge(spans: [Span], from: Meter, limit: Meter) -> Meter {
  require from < limit
  claim from < result <= limit
  claim every span in spans {
    every meter in from..result { span.has(meter) == span.has(from) }
  }

  var edge = limit
  for span in spans {
    if from < span.from < edge { edge = span.from }
    if from < span.to < edge { edge = span.to }
  }

  edge
}
