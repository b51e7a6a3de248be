// Which of the jobs the budget buys.
import ./prices { Budget, Cost, Prices }
import ./terms { could_fund, drainage_owed, money_spent, waits_on }
import ./work_list { Item }

pub table Status       | label: Str {
  funded               | "Funded"
  not_priced           | "Not priced"
  waiting              | "Waiting"
  waiting_for_drainage | "Waiting for drainage"
}

// One job's line in the budget. With a blank budget, it has no status.
pub data Line { job: Item, priority: Int, cost: Cost?, status: Status? }

// The lines are in order of priority, and `left` is the money that wasn't spent.
pub data Funding { lines: List<Line>, left: Int? }

pub fn Line.is_funded(self) -> Bool { @status == :funded }

pub fn Line.is_waiting(self) -> Bool { @status is some(:waiting | :waiting_for_drainage) }

// `jobs` are in order of priority.
pub fn fund(jobs: [Item], prices: Prices, budget: Budget?) -> Funding {
  // Each job has one line, and is unchanged.
  claim result.lines.size == jobs.size
  claim every i, line in result.lines {
    line.job == jobs[i] and line.priority == i + 1 and line.cost == prices.cost(jobs[i])
  }

  claim every line in result.lines {
    (line.status is none) == (budget is none)
      and (line.status == :not_priced) == (budget is not none and line.cost is none)
  }

  // The budget is never overspent, and every shilling of it is either spent or left.
  claim if budget is some(whole) {
    result.left is some(rest) and rest >= 0 and money_spent(result.lines) + rest == whole
  }

  claim is_gravel_drained(result.lines)

  // No job waits that the money left could fund.
  claim if result.left is some(rest) {
    every line in result.lines {
      line.status == :funded or not could_fund(rest, result.lines, line)
    }
  }

  var lines = List<Line>()
  for i, job in jobs {
    cost = prices.cost(job)
    status = budget.map(_ => if cost is none { Status.not_priced } else { Status.waiting })
    lines.push(Line { job, priority: i + 1, cost, status })
  }

  var left: Int = budget else return Funding { lines, left: none }
  spec unfunded = lines
  for turn in 0..jobs.size {
    // After each turn the books balance, and no job whose turn has passed could be funded.
    invariant left >= 0 and money_spent(lines) + left == budget
    invariant are_further_on(lines, unfunded) and is_gravel_drained(lines)
    invariant every i in 0..turn {
      lines[i].is_funded() or not could_fund(left, lines, lines[i])
    }

    take_turn(edit lines, edit left, turn)
  }

  Funding { lines, left }
}

// No new gravel is funded while a drainage job that shares a meter with it isn't.
spec fn is_gravel_drained(lines: [Line]) -> Bool {
  every line in lines {
    every drain in lines { line.status != :funded or not waits_on(line.job, drain) }
  }
}

// Only statuses have changed, and only those of priced jobs that weren't funded.
spec fn are_further_on(lines: [Line], before: [Line]) -> Bool {
  lines.size == before.size and every i, line in lines {
    line.job == before[i].job
      and line.priority == before[i].priority
      and line.cost == before[i].cost
      and if before[i].is_funded() or line.cost is none {
        line.status == before[i].status
      } else {
        line.status == before[i].status or line.is_funded() or line.is_waiting()
      }
  }
}

fn take_turn(edit lines: List<Line>, edit left: Int, turn: Size) {
  proved require turn < lines.size and left >= 0 and is_gravel_drained(lines)
  claim are_further_on(lines, old lines) and is_gravel_drained(lines)
  claim left >= 0 and money_spent(lines) + left == money_spent(old lines) + old left
  claim lines[turn].is_funded() or not could_fund(left, lines, lines[turn])

  // Paying for a drain takes as much from the money as from what's owed, so a job that was out of
  // reach stays so.
  claim every other: Item {
    left - drainage_owed(lines, other) <= old left - drainage_owed(old lines, other)
  }

  cost = lines[turn].cost else return
  if lines[turn].is_funded() or cost > left { return }

  job = copy lines[turn].job
  if job.treatment == :new_gravel {
    drains = lines.filter(line => line.holds_up(job))
    if drains.any(line => line.cost is none) or cost + total_cost(drains) > left {
      lines[turn].status = :waiting_for_drainage
      return
    }

    for i in 0..lines.size {
      invariant money_spent(lines) + left == money_spent(old lines) + old left
      invariant not lines[turn].is_funded() and cost + drainage_owed(lines, job) <= left

      if lines[i].holds_up(job) { pay(edit lines, edit left, i) }
    }
  }

  pay(edit lines, edit left, turn)
}

// Gravel beside a blocked ditch washes away.
fn Line.holds_up(self, gravel: Item) -> Bool {
  @job.span.overlaps(gravel.span) and @job.treatment.layer == :drainage and not @is_funded()
}

fn pay(edit lines: List<Line>, edit left: Int, index: Size) {
  proved require index < lines.size
    and lines[index].cost is not none
    and not lines[index].is_funded()
  spec paid = (old lines)[index]
  claim are_further_on(lines, old lines)
  claim money_spent(lines) + left == money_spent(old lines) + old left
  claim every job: Item {
    drainage_owed(lines, job)
      == drainage_owed(old lines, job) - if waits_on(job, paid) { old left - left } else { 0 }
  }

  left -= lines[index].cost else panic("a job with no cost is never funded")
  lines[index].status = :funded
}

// This leaves out the jobs that have no cost.
pub fn total_cost(lines: [Line]) -> Int { lines.sum(line => line.cost else 0) }
