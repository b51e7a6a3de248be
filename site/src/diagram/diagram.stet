// The strip diagram: the road laid out straight, with its readings above the work they lead to.
import ../rules/chainage
import ../rules/span { Span }
import ../rules/survey { Measure }
import ../rules/treatment { Layer, Treatment }
import ../state/cursor
import ../state/desk
import ../state/screen
import ../state/spotlight
import ./frame { across, meter_at, printed_frames }
import ./axis { Axis }
import ./inspector { Inspector }
import ./lanes { JobLane, NeedLane, Overlay, ReadingLane }
import ./zoom { ZoomButtons, ZoomSlider }

pub view Diagram() {
  <section id="diagram" class="plate diagram" aria-labelledby="diagram-title">
    <header>
      <h2 id="diagram-title">"Strip diagram"</h2>
      <p class="muted">"Point at the road to see why it gets its work."</p>
      <ZoomButtons/>
    </header>
    <div class="lanes"><Lanes frame={zoom.shown}/><Glass frame={zoom.shown}/></div>
    <ZoomSlider/>
    <Legend/>
    <Inspector meter={cursor.meter}/>
    if screen.is_printing { <PrintedStrips/> }
  </section>
}

// These are drawn only for the printer, since a long road's would slow every change.
view PrintedStrips() {
  for frame in printed_frames(desk.road.length) key frame.from {
    <figure class="printed-strip">
      <figcaption>{chainage.write_span(frame)}</figcaption>
      <div class="lanes"><Lanes frame={frame}/></div>
    </figure>
  }
}

view Lanes(frame: Span) {
  <Lane class="axis" label="Chainage" detail="km+m"><Axis frame={frame}/></Lane>
  for measure in Measure.all {
    <Lane class="survey {measure.name}" label={measure.label} detail={measure.unit}>
      <ReadingLane measure={measure} frame={frame}/>
    </Lane>
  }
  for layer in Layer.all {
    <Lane class="needs {layer.name}" label={layer.label} detail="needs">
      <NeedLane layer={layer} frame={frame}/>
    </Lane>
    <Lane class="jobs {layer.name}" label={layer.label} detail="jobs">
      <JobLane layer={layer} frame={frame}/>
    </Lane>
  }
}

// This lies over all the lanes. It hears the pointer and the keys, and carries the cursor.
view Glass(frame: Span) {
  <div
    class="over-lanes"
    role="slider"
    tabindex="0"
    aria-label="Place on the road"
    aria-valuemin="0"
    aria-valuemax={desk.road.length}
    aria-valuenow={cursor.meter}
    aria-valuetext={chainage.write(cursor.meter)}
    on.pointermove={cursor.hover(meter_at(frame, event.x, event.width))}
    on.pointerleave={cursor.hover(none)}
    on.pointerup={cursor.pin(meter_at(frame, event.x, event.width))}
    on.keydown.left.prevent={
      cursor.step_back()
      zoom.follow_cursor()
    }
    on.keydown.right.prevent={
      cursor.step_forward()
      zoom.follow_cursor()
    }
  >
    <div class="track">
      <Overlay frame={frame} spans={spotlight.stretches} class="spotlight"/>
      if frame.has(cursor.meter) {
        <span class="cursor" style.left="{across(frame, cursor.meter).round_to(3)}%">
          <b>{chainage.write(cursor.meter)}</b>
        </span>
      }
    </div>
  </div>
}

view Lane(label: Str, detail: Str, children: view(), ...div) {
  <div class="lane" ...>
    <div class="lane-name">"{label} " <small>{detail}</small></div>
    <div class="track">children()</div>
  </div>
}

view Legend() {
  <ul class="legend" aria-label="Key">
    for work in Treatment.all {
      <li><i class="swatch" data-tone={work}></i>{work.label}</li>
    }
    <li><i class="swatch" data-tone="sound"></i>"Sound"</li>
    <li><i class="swatch" data-tone="unknown"></i>"Unknown"</li>
    <li><i class="swatch added"></i>"Added to join"</li>
    <li><i class="swatch doubt"></i>"Partly surveyed"</li>
    if desk.budget is not none { <li><i class="swatch unfunded"></i>"Not funded"</li> }
  </ul>
}
