// Why one pass in order of deadline is enough to count wakeups.
part of wakeups

proof fn one_more_time(times: [u64], time: u64) {
  claim different(times + [time]) == different(times) + Int(not times.has(time))
}

// Rounding keeps the order of two timers whose expiries have as many trailing zeros.
proof fn rounding_keeps_order(earlier: Timer, later: Timer, a: u64, b: u64) {
  require earlier.deadline <= later.deadline, a.trailing_zeros() == b.trailing_zeros()
  require is_in_window(earlier, a) and is_coarsest(earlier, a) and is_in_window(later, b)
  claim a <= b

  if b < a {
    coarser_between(b, a)
    prove is_in_window(earlier, a & (a - 1))
  }
}

// Clearing the later time's lowest bit gives a coarser time between the two.
proof fn coarser_between(low: u64, high: u64) {
  require low < high, low.trailing_zeros() == high.trailing_zeros()
  claim low < high & (high - 1) < high by bits
  claim (high & (high - 1)).trailing_zeros() > high.trailing_zeros() by bits
}

// `last_expiry[n]` is the latest of the expiries that have n trailing zeros, if there are any.
spec fn are_latest(last_expiry: [u64], expiries: [u64]) -> Bool {
  last_expiry.size == 65
    and (every zeros in 0..65 {
      last_expiry[zeros].trailing_zeros() != zeros or expiries.has(last_expiry[zeros])
    })
    and every expiry in expiries {
      last = last_expiry[expiry.trailing_zeros()]
      last.trailing_zeros() == expiry.trailing_zeros() and expiry <= last
    }
}

// A count of different times doesn't depend on their order, or on how often each comes.
pub proof fn same_times(a: [u64], b: [u64]) {
  require every time in a { b.has(time) }
  require every time in b { a.has(time) }
  claim different(a) == different(b)
}

pub proof fn none_repeats(times: [u64]) {
  require times.all_distinct(time => time)
  claim different(times) == times.size
}

pub proof fn order_is_ignored(counts: Counts, a: [Timer], b: [Timer]) {
  require counts.are_for(a), is_permutation(a, b)
  claim counts.are_for(b)

  same_times(deadlines(a), deadlines(b))
  same_times(expiries(a), expiries(b))
}
