// The distances and landmarks along the top of the diagram.
import ../rules/chainage
import ../rules/span { Span }
import ../state/cursor
import ../state/desk
import ./frame { across, ticks }
import ./signs { signs_in }

pub view Axis(frame: Span) {
  live signs = signs_in(frame, desk.road.landmarks)

  for i, sign in @signs key i {
    <span
      class="landmark"
      class.backward={sign.runs_backward}
      style.left="{across(frame, sign.landmark.at).round_to(3)}%"
      style.width="{across(frame, frame.from + sign.room).round_to(3)}%"
    >
      <span>{sign.landmark.name}</span>
    </span>
  }
  for meter in ticks(frame) {
    left = across(frame, meter)
    <span
      class="tick"
      class.covered={frame.has(cursor.meter) and (left - across(frame, cursor.meter)).abs() < 6.0}
      class.at-start={left < 4.0}
      class.at-end={left > 96.0}
      style.left="{left.round_to(3)}%"
    >
      <span>{chainage.write(meter)}</span>
    </span>
  }
}
