// The plan in five figures.
import ../rules/chainage
import ../rules/work_list { Item }
import ../state/desk

pub view Totals() {
  live grading = desk.jobs.filter(job => job.treatment is :light_grading | :heavy_grading)
  live gravelling = desk.jobs.filter(job => job.treatment == :new_gravel)
  live drainage = desk.jobs.filter(job => job.treatment.layer == :drainage)
  live order = work_list.total_gravel(desk.jobs)
  live unsurveyed = desk.plan.pieces.meters_where(condition => not condition.missing().is_empty())

  <dl class="totals">
    <JobTotal label="Grading" tone="heavy_grading" jobs={@grading}/>
    <JobTotal label="New gravel" tone="new_gravel" jobs={@gravelling}/>
    <Total label="Gravel to haul" tone="new_gravel" figure="{@order.cubic_meters.with_commas()} m³">
      {@order.loads.with_noun("tipper load", "tipper loads")}
    </Total>
    <JobTotal label="Drainage" tone="ditch_recutting" jobs={@drainage}/>
    <Total label="Still to survey" tone="unknown" figure={chainage.write_length(@unsurveyed)}>
      "of {chainage.write_length(desk.road.length)}"
    </Total>
  </dl>
}

view JobTotal(label: Str, tone: Literal, jobs: List<Item>) {
  <Total label={label} tone={tone} figure={chainage.write_length(work_list.total_length(jobs))}>
    {jobs.size.with_noun("job", "jobs")}
  </Total>
}

view Total(label: Str, tone: Literal, figure: Str, children: view()) {
  <div>
    <dt><i class="swatch" data-tone={tone}></i>{label}</dt>
    <dd class="figure">{figure}</dd>
    <dd class="muted">children()</dd>
  </div>
}
