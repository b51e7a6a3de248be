// The diagram's lanes, each of which draws one strip of the plan.
import ../rules/span { Span }
import ../rules/survey { Measure }
import ../rules/treatment { Layer }
import ../state/desk
import ../state/results
import ./frame { extent }
import ./marks { Mark }

// A bar's height is its amount, and a dashed line is an amount that a clause tests for.
pub view ReadingLane(measure: Measure, frame: Span) {
  live bars = marks.bars(results.plan.pieces, measure, desk.clauses).bands
  live lines = marks.thresholds(measure, desk.clauses)
  live top = (@bars.filter_map(band => band.value?.amount) + @lines + [10]).max() else 10

  for amount in @lines { <hr style.bottom="{percent(amount, @top)}%"/> }
  for band in @bars key band.span.from {
    if not band.span.overlaps(frame) { continue }
    if band.value is some(bar) {
      <Block frame={frame} span={band.span} class="reading" data-tone={bar.calls_for}>
        <i style.height="{percent(bar.amount, @top)}%"></i>
        <span>"{bar.amount}"</span>
      </Block>
    } else {
      <Block frame={frame} span={band.span} class="mark" data-tone="unknown">
        <span>"Not surveyed"</span>
      </Block>
    }
  }
}

// The tallest bar leaves room above it for its number.
fn percent(amount: Int, top: Int) -> Int { amount * 68 / top }

pub view NeedLane(layer: Layer, frame: Span) {
  live bands = results.plan.spots(layer).map(marks.needed).bands

  for band in @bands key band.span.from {
    if band.span.overlaps(frame) {
      <MarkBlock frame={frame} span={band.span} mark={band.value}/>
    }
  }
  <Doubts layer={layer} frame={frame}/>
}

pub view JobLane(layer: Layer, frame: Span) {
  live bands = results.plan.spots(layer).map(marks.planned).bands
  live added = results.plan.spots(layer).spans_where(spot => spot.reason != :needed)
  live names = Map.of(results.jobs, job => ((job.treatment.layer, job.span.from), job.name))
  live unfunded = results.funding.lines
    .filter(
      line => line.job.treatment.layer == layer and line.status is not none and not line.is_funded()
    )
    .map(line => line.job.span)

  for band in @bands key band.span.from {
    if not band.span.overlaps(frame) { continue }
    <MarkBlock frame={frame} span={band.span} mark={band.value}>
      if @names.get((layer, band.span.from)) is some(name) {
        <b>{name}</b>
      } else {
        <span>{band.value.label()}</span>
      }
    </MarkBlock>
  }
  <Overlay frame={frame} spans={@added} class="added"/>
  <Doubts layer={layer} frame={frame}/>
  <Overlay frame={frame} spans={@unfunded} class="unfunded"/>
}

// Hatches the work that rests on only some of the readings.
view Doubts(layer: Layer, frame: Span) {
  live spans = results.plan.spots(layer)
    .spans_where(spot => spot.work is not none and not spot.verdict.is_surveyed)

  <Overlay frame={frame} spans={@spans} class="doubt"/>
}

pub view Overlay(frame: Span, spans: List<Span>, class: Literal) {
  for stretch in spans key stretch.from {
    if stretch.overlaps(frame) { <Block frame={frame} span={stretch} class={class}/> }
  }
}

view MarkBlock(frame: Span, span: Span, mark: Mark, children: view()) {
  <Block frame={frame} span={span} class="mark" data-tone={mark.tone()}>children()</Block>
}

view Block(frame: Span, span: Span, children: view(), ...div) {
  (left, width) = extent(frame, span)
  <div class="block" style.left="{left.round_to(3)}%" style.width="{width.round_to(3)}%" ...>
    children()
  </div>
}
