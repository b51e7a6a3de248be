// A slow model of joining, which works on one meter at a time. It draws a layer with a letter for
// each meter: l, h and g for light grading, heavy grading and new gravel, c and r for cleaning and
// recutting, a dot for sound road, and a question mark for unknown road.
import ./treatment { Layer, Treatment }

pub table letter_for(treatment: Treatment) -> u8 {
  :light_grading   => 'l'
  :heavy_grading   => 'h'
  :new_gravel      => 'g'
  :ditch_cleaning  => 'c'
  :ditch_recutting => 'r'
}

pub table heaviest_first(layer: Layer) -> List<Treatment> {
  :surface  => [:new_gravel, :heavy_grading, :light_grading]
  :drainage => [:ditch_recutting, :ditch_cleaning]
}

pub fn rank(letter: u8) -> Int {
  ".lhg?".find(letter) else ".cr".find(letter) else panic("that's not one of the letters")
}

pub fn bridge_slowly(road: [u8], letter: u8, longest: Int) -> List<u8> {
  List.filled_by(road.size, meter => {
    var left = meter, right = meter
    while left >= 0 and rank(road[left]) < rank(letter) { left -= 1 }
    while right < road.size and rank(road[right]) < rank(letter) { right += 1 }
    if left == meter or left < 0 or right == road.size { return road[meter] }

    ends = [road[left], road[right]]
    if ends.has(letter) and not ends.has('?') and right - left - 1 <= longest {
      letter
    } else {
      road[meter]
    }
  })
}

pub fn share_slowly(road: [u8], letter: u8, minimum: Int) -> List<u8> {
  var filled: List<u8> = road

  // Two jobs can't lack more than a minimum each.
  for length in 1..=2 * minimum {
    for from in 1..road.size - length {
      to = from + length
      if road[from - 1] != letter or road[to] != letter { continue }
      if road[from..to].any(it => rank(it) >= rank(letter)) { continue }

      var before = 0, after = 0
      while before < minimum and filled.get(from - 1 - before) == letter { before += 1 }
      while after < minimum and filled.get(to + after) == letter { after += 1 }
      if length <= (minimum - before) + (minimum - after) { filled[from..to].fill(letter) }
    }
  }

  filled
}

pub fn lengthen_slowly(road: [u8], letter: u8, length: Int) -> List<u8> {
  var grown: List<u8> = road
  for start in 0..road.size {
    if road[start] != letter or (start > 0 and road[start - 1] == letter) { continue }
    var from = start, to = start
    while to < road.size and road[to] == letter { to += 1 }

    // The two ends take turns, and one that's blocked misses its turn.
    for _ in 0..length {
      if to - from < length and to < road.size and rank(road[to]) <= rank(letter) { to += 1 }
      if to - from < length and from > 0 and rank(road[from - 1]) <= rank(letter) { from -= 1 }
    }

    grown[from..to].fill(letter)
  }

  grown
}

// The meters of the job that a meter is in, of which there are none if it's in no job.
fn job_at(road: [u8], meter: Int) -> List<Int> {
  letter = road.get(meter) else return []
  if letter is '.' | '?' { return [] }
  var from = meter, to = meter
  while road.get(from - 1) == letter { from -= 1 }
  while road.get(to) == letter { to += 1 }
  List.filled_by(to - from, offset => from + offset)
}

// Makes the first fold that there is to make, and then starts over.
pub fn fold_slowly(road: [u8], limit: Int) -> List<u8> {
  for length in 1..min(limit, road.size) {
    for from in 0..road.size {
      job = job_at(road, from)
      if job.size != length or job[0] != from { continue }

      neighbors = [job_at(road, from - 1), job_at(road, from + length)].filter(
        other => other.any(meter => rank(road[meter]) > rank(road[from]))
      )
      longest = neighbors.sorted_by(other => (-other.size, other[0])).first() else continue
      var folded: List<u8> = road
      folded[from..from + length].fill(road[longest[0]])
      return fold_slowly(folded, limit)
    }
  }

  road
}
