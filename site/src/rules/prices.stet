// What work costs and what there is to spend, in whole shillings. A figure that was left blank is
// none, which isn't zero.
import ./treatment { Treatment }
import ./work_list { Item }

pub const highest_rate = 100_000
pub const highest_budget = 2_000_000_000

pub type Rate = Int where 0 <= it <= highest_rate
pub type Budget = Int where 0 <= it <= highest_budget
pub type Cost = Int where it >= 0

// `rates` are for a meter of road, and `gravel` is for a loose cubic meter.
pub data Prices { rates: Map<Treatment, Rate> = Map(), gravel: Rate? = none }

pub fn Prices.set_rate(edit self, work: Treatment, rate: Rate?) {
  if rate is some(given) { @rates[work] = given } else { _ = @rates.swap_remove(work) }
}

pub fn Prices.cost(self, job: Item) -> Cost? {
  work = job.span.length() * try @rates.get(job.treatment)
  order = job.gravel else return work
  work + order.cubic_meters * try @gravel
}
