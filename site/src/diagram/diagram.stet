// The strip diagram: the road laid out straight, with its readings above the work they lead to.
import ../rules/chainage
import ../rules/span { Span }
import ../rules/survey { Measure }
import ../rules/treatment { Layer, Treatment }
import ../state/desk
import ../state/spotlight
import ./frame { across, ticks }
import ./lanes { JobLane, NeedLane, Overlay, ReadingLane }

pub view Diagram() {
  live shown = desk.road.span()

  <section class="plate diagram" aria-labelledby="diagram-title">
    <header><h2 id="diagram-title">"Strip diagram"</h2></header>
    <div class="lanes">
      <Axis frame={@shown}/>
      for measure in Measure.all {
        <Lane class="survey {measure.name}" label={measure.label} detail={measure.unit}>
          <ReadingLane measure={measure} frame={@shown}/>
        </Lane>
      }
      for layer in Layer.all {
        <Lane class="needs {layer.name}" label={layer.label} detail="needs">
          <NeedLane layer={layer} frame={@shown}/>
        </Lane>
        <Lane class="jobs {layer.name}" label={layer.label} detail="jobs">
          <JobLane layer={layer} frame={@shown}/>
        </Lane>
      }
      <div class="over-lanes">
        <div class="track">
          <Overlay frame={@shown} spans={spotlight.stretches} class="spotlight"/>
        </div>
      </div>
    </div>
    <Legend/>
  </section>
}

view Lane(label: Str, detail: Str, children: view(), ...div) {
  <div class="lane" ...>
    <div class="lane-name">"{label} " <small>{detail}</small></div>
    <div class="track">children()</div>
  </div>
}

view Axis(frame: Span) {
  <Lane class="axis" label="Chainage" detail="km+m">
    for i, landmark in desk.road.landmarks key i {
      if not (frame.from <= landmark.at <= frame.to) { continue }
      left = across(frame, landmark.at)
      <span class="landmark" class.at-end={left > 88.0} style.left="{left.round_to(3)}%">
        {landmark.name}
      </span>
    }
    for meter in ticks(frame) {
      left = across(frame, meter)
      <span class="tick" class.at-end={left > 95.0} style.left="{left.round_to(3)}%">
        {chainage.write(meter)}
      </span>
    }
  </Lane>
}

view Legend() {
  <ul class="legend" aria-label="Key">
    for work in Treatment.all {
      <li><i class="swatch" data-tone={work}></i>{work.label}</li>
    }
    <li><i class="swatch" data-tone="sound"></i>"Sound"</li>
    <li><i class="swatch" data-tone="unknown"></i>"Unknown"</li>
    <li><i class="swatch added"></i>"Added by joining"</li>
    <li><i class="swatch doubt"></i>"Partly surveyed"</li>
  </ul>
}
