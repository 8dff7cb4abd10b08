// Spreads work over the cores. Work that makes only one job starts no threads.
import cores

must only panic explicitly

// A job with less than this share of the most that it may take isn't worth another's overhead.
const smallest_share = 10

// Equal runs can be very unequal work, so it takes several to keep a core busy to the end.
const runs_per_core = 3

// Cuts the items into runs of at most `limit`.
pub fn cut<T: Any>(items: [T], limit: Int) -> List<[T]> {
  require limit > 0
  claim are_runs_of(result, items)

  smallest = limit.ceil_div(smallest_share)
  if items.size <= smallest { return runs_of(items, limit) }
  runs_of(items, items.size.ceil_div(runs_per_core * cores.count()).clamp(smallest, limit))
}

// Cuts the items into one run for each core, for work that's partly done again in every job.
// `limit` only says how few items aren't worth a job.
pub fn cut_for_each_core<T: Any>(items: [T], limit: Int) -> List<[T]> {
  require limit > 0
  claim are_runs_of(result, items)

  if items.size <= limit / smallest_share { return runs_of(items, limit) }
  runs_of(items, items.size.ceil_div(cores.count()))
}

pub spec fn are_runs_of<T: Exact>(runs: [[T]], items: [T]) -> Bool {
  every run in runs {
    run.size > 0 and every item in run {
      any other in items { identical(item, other) }
    }
  }
}

fn runs_of<T: Any>(items: [T], size: Int) -> List<[T]> {
  require size > 0
  claim are_runs_of(result, items)

  List.filled_by(items.size.ceil_div(size), number => items[number * size..].first_items(size))
}

// Returns each job's result, in order.
pub fn map<T: Any, R: Copy + Owned, E: Copy>(
  jobs: [T],
  work: concurrent fn(T) -> R fails E,
) -> List<R> {
  if jobs.size <= 1 { jobs.map(work) } else { cores.map(jobs, work) }
}

// Passes each job's result to `add`, in order, while later jobs are still running.
pub fn fold<T: Any, S: Owned, R: Copy + Owned, E: Copy>(
  jobs: [T],
  take total: S,
  work: concurrent fn(T) -> R fails E,
  add: concurrent fn(edit S, take R) fails E,
) -> S {
  if jobs.size > 1 { return cores.fold(jobs, :in_order, total, work, add) }
  for job in jobs { add(edit total, work(job)) }
  total
}

test "work is cut into runs that have every item, and none is too long" (
  items: List<u8>,
  limit: u8,
) {
  expect cut_for_each_core(items, Int(limit) + 1).flat_map(run => copy run) == items

  runs = cut(items, Int(limit) + 1)
  expect runs.flat_map(run => copy run) == items
  expect runs.all(run => 0 < run.size <= Int(limit) + 1)
}
