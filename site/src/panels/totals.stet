// The plan in five figures, and what it costs.
import ../rules/chainage
import ../rules/funding { Line, total_cost }
import ../rules/shillings
import ../rules/treatment { Treatment }
import ../rules/work_list { Item }
import ../state/desk
import ../state/results

pub view Totals() {
  live grading = results.jobs.filter(job => job.treatment is :light_grading | :heavy_grading)
  live gravelling = results.jobs.filter(job => job.treatment == :new_gravel)
  live drainage = results.jobs.filter(job => job.treatment.layer == :drainage)
  live order = work_list.total_gravel(results.jobs)
  live unsurveyed =
    results.plan.pieces.meters_where(condition => not condition.missing().is_empty())

  <div>
    <dl class="totals">
      <JobTotal label="Grading" tone="heavy_grading" jobs={@grading}/>
      <JobTotal label="New gravel" tone="new_gravel" jobs={@gravelling}/>
      <Total
        label="Gravel to haul"
        tone="new_gravel"
        figure="{@order.cubic_meters.with_commas()} m³"
      >
        {@order.loads.with_noun("tipper load", "tipper loads")}
      </Total>
      <JobTotal label="Drainage" tone="ditch_recutting" jobs={@drainage}/>
      <Total label="Still to survey" tone="unknown" figure={chainage.write_length(@unsurveyed)}>
        "of {chainage.write_length(desk.road.length)}"
      </Total>
    </dl>
    <MoneyTotals/>
    <p class="price-basis">{price_basis()}</p>
  </div>
}

view JobTotal(label: Str, tone: Literal, jobs: List<Item>) {
  <Total label={label} tone={tone} figure={chainage.write_length(work_list.total_length(jobs))}>
    {jobs.size.with_noun("job", "jobs")}
  </Total>
}

view Total(label: Str, figure: Str, children: view(), tone: Literal? = none) {
  <div>
    <dt>
      if tone is not none { <i class="swatch" data-tone={tone}></i> }
      {label}
    </dt>
    <dd class="figure">{figure}</dd>
    <dd class="muted">children()</dd>
  </div>
}

view MoneyTotals() {
  live priced = results.funding.lines.filter(line => line.cost is not none)
  live unpriced = results.funding.lines.size - @priced.size
  live funded = @priced.filter(line => line.is_funded())
  live waiting = @priced.filter(line => line.is_waiting())
  live order = work_list.total_gravel(@funded.map(line => line.job))

  <dl class="money">
    <CostTotal label="Whole plan" lines={@priced} unpriced={@unpriced}/>
    if desk.budget is some(budget) and results.funding.left is some(left) {
      <CostTotal label="Funded" lines={@funded}/>
      <CostTotal label="Waiting" lines={@waiting} unpriced={@unpriced}/>
      <Total label="Left" figure={shillings.write(left)}>"of {shillings.write(budget)}"</Total>
      <Total label="Gravel funded" figure="{@order.cubic_meters.with_commas()} m³">
        {@order.loads.with_noun("tipper load", "tipper loads")}
      </Total>
    }
  </dl>
}

// `unpriced` is how many jobs the figure leaves out.
view CostTotal(label: Str, lines: List<Line>, unpriced: Int = 0) {
  <Total label={label} figure={shillings.write(total_cost(lines))}>
    {lines.size.with_noun("job", "jobs")}
    if unpriced > 0 {
      ", and " <span class="warning">"{unpriced.with_noun("job", "jobs")} not priced"</span>
    }
  </Total>
}

// A printed plan has to say what its costs rest on.
fn price_basis() -> Text {
  rates = Treatment.all.map(
    work => "{work.label.lower_ascii()} {write_figure(desk.prices.rates.get(work))}"
  )

  "Rates per meter: {rates.join(", ")}. Gravel per loose m³: {write_figure(desk.prices.gravel)}. "
    + "Budget: {write_figure(desk.budget)}."
}

fn write_figure(sum: Int?) -> Text { sum.map(shillings.write) else "not given" }
