// Shares out a frame among the names of its landmarks.
import ../rules/project { Landmark }
import ../rules/span { Span }

// The name may take up `room` meters, just after the landmark's mark or else just before it.
pub data Sign { landmark: Landmark, runs_backward: Bool, room: Int }

spec fn Sign.from(self) -> Int {
  if @runs_backward { @landmark.at - @room } else { @landmark.at }
}

spec fn Sign.to(self) -> Int { @from() + @room }

pub fn signs_in(frame: Span, landmarks: [Landmark]) -> List<Sign> {
  claim every landmark in landmarks {
    if frame.from <= landmark.at <= frame.to { result.any(sign => sign.landmark == landmark) }
  }

  // No name's room leaves the frame, or runs past another mark or into another name's.
  claim every sign in result { frame.from <= sign.from() <= sign.to() <= frame.to }
  claim every j in 0..result.size {
    every i in 0..j { result[i].to() <= result[j].from() }
  }

  // A road's file may have them in any order.
  shown = landmarks.filter(it => frame.from <= it.at <= frame.to).sorted_by(it => it.at)
  List.filled_by(shown.size, i => {
    Sign {
      landmark: shown[i],
      runs_backward: runs_backward(frame, shown, i),
      room: room_for(frame, shown, i),
    }
  })
}

// Two names that run toward each other have half of the gap each.
fn room_for(frame: Span, shown: [Landmark], i: Int) -> Int {
  (before, after) = gaps_around(frame, shown, i)
  if runs_backward(frame, shown, i) {
    if i > 0 and not runs_backward(frame, shown, i - 1) { before / 2 } else { before }
  } else {
    if i + 1 < shown.size and runs_backward(frame, shown, i + 1) { after / 2 } else { after }
  }
}

// A name at the far end runs backward, unless that could leave it less room.
fn runs_backward(frame: Span, shown: [Landmark], i: Int) -> Bool {
  (before, after) = gaps_around(frame, shown, i)
  (shown[i].at - frame.from) * 100 > frame.length() * 92 and before / 2 >= after
}

// The meters to the next mark on each side, or else to the frame's edge.
fn gaps_around(frame: Span, shown: [Landmark], i: Int) -> (Int, Int) {
  previous = shown.get(i - 1)?.at else frame.from
  next = shown.get(i + 1)?.at else frame.to
  (shown[i].at - previous, next - shown[i].at)
}
