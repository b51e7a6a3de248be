// The readings at the cursor, and why they lead to the work that's planned there.
import locale
import ../rules/chainage
import ../rules/span { Meter }
import ../rules/survey { Measure, Reading }
import ../rules/treatment { Layer }
import ../state/desk
import ./explanation { explain }
import ./marks

pub view Inspector(meter: Meter) {
  live rivals = survey.readings_at(desk.readings, meter)

  <div class="inspector">
    <dl class="findings" aria-label="Readings at {chainage.write(meter)}">
      for measure in Measure.all { <Finding measure={measure} rivals={@rivals}/> }
    </dl>
    for layer in Layer.all { <Outcome layer={layer} meter={meter}/> }
  </div>
}

view Finding(measure: Measure, rivals: List<Reading>) {
  <div>
    <dt>{measure.label}</dt>
    if survey.prevailing(rivals, measure) is some(reading) {
      others = rivals.count(rival => rival.measure == measure) - 1
      <dd>
        <b>{measure.write(reading.amount)}</b>
        " "
        <small>
          {locale.date(reading.date)}
          if others > 0 { ", overrules {others}" }
        </small>
      </dd>
    } else {
      <dd class="muted">"Not surveyed"</dd>
    }
  </div>
}

view Outcome(layer: Layer, meter: Meter) {
  spot = desk.plan.spots(layer).at(meter) else return
  mark = marks.planned(spot)
  job = desk.jobs.first_where(it => it.treatment.layer == layer and it.span.has(meter))

  <div class="outcome">
    <h3 class="named-tone">
      <i class="swatch" data-tone={mark.tone()}></i>
      if job is some(found) {
        "{found.name}: {mark.label()}"
      } else {
        "{layer.label}: {mark.label()}"
      }
    </h3>
    <p>{explain(spot, layer, desk.clauses, desk.gravelling)}</p>
  </div>
}
