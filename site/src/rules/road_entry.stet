// A road's details as a person typed them.
import ./chainage
import ./mistake { Mistake }
import ./project { Landmark, Road, RoadLength }
import ./span { Span, longest_road }
import ./span_entry { read_distance }
import ./survey { Reading }

// `landmarks` has one on each line, as in "5+400 Market".
pub data RoadEntry { name: Text = "", length: Text = "", landmarks: Text = "" }

pub fn RoadEntry.of(road: Road) -> RoadEntry {
  lines = road.landmarks.map(landmark => "{chainage.write(landmark.at)} {landmark.name}")
  RoadEntry { name: road.name, length: chainage.write(road.length), landmarks: lines.join("\n") }
}

// Nothing on a shorter road is worth planning, and "12" was more likely meant as kilometers.
const shortest_road = 100

pub fn RoadEntry.read(self, readings: [Reading], key_stretches: [Span]) -> Road fails Mistake {
  // Shortening a road can't drop a reading out of the plan.
  claim if succeeds {
    every reading in readings { reading.span.to <= result.length }
  }

  claim if succeeds {
    every stretch in key_stretches { stretch.to <= result.length }
  }

  if @name.is_blank() { fail Mistake { text: "Give the road a name." } }
  :place(length) = read_distance(@length, "length")
    else fail Mistake { text: "A road can be at most {longest_road / 1000} km long." }
  if length < shortest_road {
    fail Mistake { text: "That's only {length} m. For kilometers, write it as 12 km." }
  }

  if readings.map(reading => reading.span.to).max() is some(furthest) and furthest > length {
    fail Mistake {
      text: "The road can't end before its last reading, at {chainage.write(furthest)}.",
    }
  }

  if key_stretches.map(stretch => stretch.to).max() is some(furthest) and furthest > length {
    fail Mistake {
      text: "The road can't end before its last key stretch does, at {chainage.write(furthest)}.",
    }
  }

  lines = @landmarks.lines().filter(line => not line.is_blank())
  landmarks = lines.map(line => read_landmark(line.trim(), length))
  Road { name: @name.trim(), length, landmarks: landmarks.sorted_by(landmark => landmark.at) }
}

fn read_landmark(line: Str, length: RoadLength) -> Landmark fails Mistake {
  // Only the form with a plus is taken, since "2 km post" would otherwise be read as 2 m.
  (place, rest) = line.cut(' ')
  (some(:place(at)), some(name), true) = (chainage.read(place), rest, place.has('+'))
    else fail Mistake { text: "Write “{line}” as a chainage and then a name, as in 5+400 Market." }
  if at > length {
    fail Mistake { text: "“{line}” is past the end of the road." }
  }

  Landmark { at, name: name.trim() }
}
