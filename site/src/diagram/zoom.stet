// Which part of the road the diagram shows, and the controls that change it.
import icons { Icon }
import widgets/range_slider { Range }
import ../rules/chainage
import ../rules/span { Span, longest_road }
import ../state/cursor
import ../state/desk
import ./frame { fit }

const everything = Range { low: 0, high: longest_road }

// This is what was asked for, which may run off the road or be too narrow to draw.
var wanted = everything

pub live shown = fit(@wanted.low, min(@wanted.high, desk.road.length), desk.road.span())

task show_all_of_a_new_road {
  restart on desk.road.length

  show_all()
}

pub fn show_all() { @wanted = everything }

fn center_on(meter: Int, length: Int) {
  fitted = fit(meter - length / 2, meter - length / 2 + length, desk.road.span())
  @wanted = Range { low: fitted.from, high: fitted.to }
}

// Shows a stretch with some road on either side, and puts the cursor on it.
pub fn show(stretch: Span) {
  middle = stretch.from + stretch.length() / 2
  cursor.pin(middle)
  center_on(middle, stretch.length() * 3)
  Window.scroll_into_view("diagram")
}

pub fn follow_cursor() {
  if not @shown.has(cursor.meter) { center_on(cursor.meter, @shown.length()) }
}

// Zooming closes in on the cursor, unless that's out of sight.
fn zoom_to(length: Int) {
  center_on(
    if @shown.has(cursor.meter) { cursor.meter } else { @shown.from + @shown.length() / 2 },
    length,
  )
}

pub view ZoomButtons() {
  live is_whole = @shown == desk.road.span()

  <div class="zoom-buttons">
    <button class="ghost small" disabled={@is_whole} on.click={show_all()}>"Whole road"</button>
    <button
      class="ghost icon small"
      aria-label="Zoom out"
      data-tip="Zoom out"
      disabled={@is_whole}
      on.click={zoom_to(@shown.length() * 2)}
    >
      <Icon name={icons.zoom_out}/>
    </button>
    <button
      class="ghost icon small"
      aria-label="Zoom in"
      data-tip="Zoom in"
      disabled={@shown.length() <= frame.narrowest}
      on.click={zoom_to(@shown.length() / 2)}
    >
      <Icon name={icons.zoom_in}/>
    </button>
  </div>
}

pub view ZoomSlider() {
  <div class="lane zoom">
    <div class="lane-name"><small>{chainage.write_span(@shown)}</small></div>
    <range_slider.Slider
      aria-label="Part of the road to show"
      low_label="Show from"
      high_label="Show to"
      min={0}
      max={desk.road.length.ceil_div(10) * 10}
      step={10}
      value={edit @wanted}
    />
  </div>
}
