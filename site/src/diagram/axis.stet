// The distances and landmarks along the top of the diagram.
import ../rules/chainage
import ../rules/span { Span }
import ../state/cursor
import ../state/desk
import ./frame { across, ticks }

pub view Axis(frame: Span) {
  live landmarks = desk.road.landmarks.filter(it => frame.from <= it.at <= frame.to)

  // A name may run as far as the next landmark. One at the far end runs backward instead.
  for i, landmark in @landmarks key i {
    left = across(frame, landmark.at)
    is_at_end = left > 92.0
    room = if is_at_end {
      15.0
    } else {
      across(frame, @landmarks.get(i + 1)?.at else frame.to) - left
    }
    <span
      class="landmark"
      class.at-end={is_at_end}
      style.left="{left.round_to(3)}%"
      style.max-width="{room.round_to(3)}%"
    >
      {landmark.name}
    </span>
  }
  for meter in ticks(frame) {
    left = across(frame, meter)
    <span
      class="tick"
      class.covered={frame.has(cursor.meter) and (left - across(frame, cursor.meter)).abs() < 6.0}
      class.at-start={left < 4.0}
      class.at-end={left > 96.0}
      style.left="{left.round_to(3)}%"
    >
      <span>{chainage.write(meter)}</span>
    </span>
  }
}
