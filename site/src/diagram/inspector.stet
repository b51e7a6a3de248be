// The readings at the cursor, and why they lead to the work that's planned there.
import locale
import ../rules/chainage
import ../rules/span { Meter }
import ../rules/survey { Measure, Reading }
import ../rules/treatment { Layer }
import ../state/desk
import ../state/results
import ./explanation { explain, explain_money }
import ./marks

pub view Inspector(meter: Meter) {
  live rivals = survey.readings_at(desk.readings, meter)

  <div class="inspector">
    <dl class="findings" aria-label="Readings at {chainage.write(meter)}">
      for measure in Measure.all { <Finding measure={measure} rivals={@rivals}/> }
    </dl>
    for layer in Layer.all { <Outcome layer={layer} meter={meter}/> }
  </div>
}

view Finding(measure: Measure, rivals: List<Reading>) {
  <div>
    <dt>{measure.label}</dt>
    if survey.prevailing(rivals, measure) is some(reading) {
      others = rivals.count(rival => rival.measure == measure) - 1
      <dd>
        <b>{measure.write(reading.amount)}</b>
        " "
        <small>
          {locale.date(reading.date)}
          if others > 0 { ", overrules {others}" }
        </small>
      </dd>
    } else {
      <dd class="muted">"Not surveyed"</dd>
    }
  </div>
}

view Outcome(layer: Layer, meter: Meter) {
  spot = results.plan.spots(layer).at(meter) else return
  mark = marks.planned(spot)
  line = results.funding.lines.first_where(
    it => it.job.treatment.layer == layer and it.job.span.has(meter)
  )

  <div class="outcome">
    <h3 class="named-tone">
      <i class="swatch" data-tone={mark.tone()}></i>
      if line is some(found) {
        "{found.job.name}: {mark.label()}"
      } else {
        "{layer.label}: {mark.label()}"
      }
    </h3>
    if line is some(found) and explain_money(found) is some(text) { <p class="cost">{text}</p> }
    <p>{explain(spot, layer, desk.clauses, desk.gravelling)}</p>
  </div>
}
