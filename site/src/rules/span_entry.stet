// Distances and stretches as a person typed them.
import ./chainage { Distance }
import ./mistake { Mistake }
import ./span { Meter, Span }

// `name` is what the mistake calls the distance.
pub fn read_distance(text: Str, name: Str) -> Distance fails Mistake {
  chainage.read(text) else fail Mistake { text: "Write the {name} as 2+350, 2350 or 2.35 km." }
}

pub fn read_span(start: Str, end: Str, road_length: Meter) -> Span fails Mistake {
  claim if succeeds { result.to <= road_length }

  from = read_distance(start, "start").meters()
  to = read_distance(end, "end").meters()
  if to <= from {
    fail Mistake { text: "The end has to be further along than the start." }
  }

  check_on_road(to, road_length)
  Span { from, to }
}

pub fn check_on_road(end: Int, road_length: Meter) fails Mistake {
  claim succeeds == (end <= road_length)

  if end > road_length {
    fail Mistake { text: "The road ends at {chainage.write(road_length)}." }
  }
}
