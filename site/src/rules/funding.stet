// Which of the jobs the budget buys.
import ./prices { Budget, Cost, Prices }
import ./work_list { Item }

pub table Status       | label: Str {
  funded               | "Funded"
  not_priced           | "Not priced"
  waiting              | "Waiting"
  waiting_for_drainage | "Waiting for drainage"
}

// One job's line in the budget. With a blank budget, it has no status.
pub data Line { job: Item, priority: Int, cost: Cost?, status: Status? }

// The lines are in order of priority, and `left` is the money that wasn't spent.
pub data Funding { lines: List<Line>, left: Int? }

pub fn Line.is_funded(self) -> Bool { @status == :funded }

pub fn Line.is_waiting(self) -> Bool { @status is some(:waiting | :waiting_for_drainage) }

// `jobs` are in order of priority.
pub fn fund(jobs: [Item], prices: Prices, budget: Budget?) -> Funding {
  var lines = List<Line>()
  for i, job in jobs {
    cost = prices.cost(job)
    status = budget.map(_ => if cost is none { Status.not_priced } else { Status.waiting })
    lines.push(Line { job, priority: i + 1, cost, status })
  }

  var left: Int = budget else return Funding { lines, left: none }
  for turn in 0..lines.size { take_turn(edit lines, edit left, turn) }
  Funding { lines, left }
}

fn take_turn(edit lines: List<Line>, edit left: Int, turn: Size) {
  cost = lines[turn].cost else return
  if lines[turn].is_funded() or cost > left { return }

  job = copy lines[turn].job
  if job.treatment == :new_gravel {
    drains = lines.filter(line => line.holds_up(job))
    if drains.any(line => line.cost is none) or cost + total_cost(drains) > left {
      lines[turn].status = :waiting_for_drainage
      return
    }

    for i in 0..lines.size {
      if lines[i].holds_up(job) { pay(edit lines, edit left, i) }
    }
  }

  pay(edit lines, edit left, turn)
}

// Gravel beside a blocked ditch washes away.
fn Line.holds_up(self, gravel: Item) -> Bool {
  @job.span.overlaps(gravel.span) and @job.treatment.layer == :drainage and not @is_funded()
}

fn pay(edit lines: List<Line>, edit left: Int, index: Size) {
  left -= lines[index].cost else panic("a job with no cost is never funded")
  lines[index].status = :funded
}

// This leaves out the jobs that have no cost.
pub fn total_cost(lines: [Line]) -> Int { lines.sum(line => line.cost else 0) }
