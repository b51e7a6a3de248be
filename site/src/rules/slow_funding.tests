// A slow model of costs, priorities and funding. It follows the README one meter at a time, and
// calls nothing in the code that it checks.
import ./project { Project }
import ./slow_plan { amount_at, list_slowly }
import ./span { Span }
import ./survey { Measure }
import ./work_list { Item }

pub data Answer { name: Text, priority: Int, cost: Int?, status: Text }

fn meters(span: Span) -> List<Int> { List.filled_by(span.to - span.from, i => span.from + i) }

fn share_a_meter(a: Span, b: Span) -> Bool { meters(a).any(meter => b.from <= meter < b.to) }

fn is_drainage(job: Item) -> Bool { job.treatment is :ditch_cleaning | :ditch_recutting }

fn cost(project: Project, job: Item) -> Int? {
  work = meters(job.span).size * try project.prices.rates.get(job.treatment)
  if job.treatment != :new_gravel { return work }
  work + (try job.gravel).cubic_meters * try project.prices.gravel
}

fn worst(project: Project, job: Item) -> Int? {
  is_gravel = job.treatment == :new_gravel
  measure: Measure = if is_gravel { :gravel } else if is_drainage(job) { :ditches } else { :ruts }
  amounts = meters(job.span).filter_map(meter => amount_at(project.readings, measure, meter))
  if is_gravel { amounts.min() } else { amounts.max() }
}

fn is_key(project: Project, job: Item) -> Bool {
  project.key_stretches.any(stretch => share_a_meter(job.span, stretch))
}

fn comes_before(project: Project, a: Item, b: Item) -> Bool {
  if is_key(project, a) != is_key(project, b) { return is_key(project, a) }
  if a.treatment != b.treatment {
    return project.ranking.first_where(it => it == a.treatment or it == b.treatment) == a.treatment
  }

  match (worst(project, a), worst(project, b)) {
    (some(_), none) => true
    (none, some(_)) => false
    (some(ours), some(theirs)) if ours != theirs => (ours < theirs) == (a.treatment == :new_gravel)
    else => a.span.from < b.span.from
  }
}

// The answers are in the work list's order.
pub fn fund_slowly(project: Project) -> List<Answer> {
  jobs = list_slowly(project)
  var answers = jobs.map(job => Answer {
    name: job.name,
    priority: 1 + jobs.count(other => comes_before(project, other, job)),
    cost: cost(project, job),
    status: "",
  })

  budget = project.budget else return answers
  places = List.filled_by(jobs.size, i => i)
  for turn in places.sorted_by(i => answers[i].priority) {
    if answers[turn].status == "Funded" { continue }
    left = budget - answers.filter(it => it.status == "Funded").sum(it => it.cost else 0)
    together = places.filter(i => {
      is_beside = is_drainage(jobs[i]) and share_a_meter(jobs[i].span, jobs[turn].span)
      i == turn
        or (jobs[turn].treatment == :new_gravel and is_beside and answers[i].status != "Funded")
    })

    costs = together.filter_map(i => answers[i].cost)
    if costs.size == together.size and costs.sum() <= left {
      for i in together { answers[i].status = "Funded" }
      continue
    }

    answers[turn].status = match answers[turn].cost {
      none => "Not priced"
      some(alone) => if alone <= left { "Waiting for drainage" } else { "Waiting" }
    }
  }

  answers
}
