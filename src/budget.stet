// Limits the time and memory of a search that could otherwise run for hours.
//
// Work is counted and never timed, so that a command gives the same answer on any computer, however
// busy. prices.stet says what each job costs.
import ./prices { max_bytes }

pub type Budget { work: Int }
pub type OverBudget {}

pub fn Budget.new(work: Int) -> Budget { Budget { work } }

// Pays for a job, or for several of one size. If that's too much, it fails and spends nothing.
pub fn Budget.spend(edit self, work: Int, times: Int = 1) {
  total = work.checked_mul(times) else fail OverBudget {}
  if total > @work { fail OverBudget {} }
  @work -= total
}

// Fails if a search would hold too much at once.
pub fn check_memory(bytes: Int) {
  if bytes > max_bytes { fail OverBudget {} }
}
