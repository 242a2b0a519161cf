// Why one pass in order of deadline is enough to count wakeups.
part of wakeups

proof fn one_more_time(times: [u64], time: u64) {
  claim different(times + [time]) == different(times) + Int(not times.has(time))
}

// Rounding keeps the order of two timers whose expiries have as many trailing zeros.
proof fn rounding_keeps_order(earlier: Timer, later: Timer, a: u64, b: u64) {
  require earlier.deadline <= later.deadline, a.trailing_zeros() == b.trailing_zeros()
  require is_in_window(earlier, a) and is_coarsest(earlier, a) and is_in_window(later, b)
  claim a <= b

  if b < a { coarser_between(b, a) }
}

// Clearing the later time's lowest bit gives a coarser time between the two.
proof fn coarser_between(low: u64, high: u64) {
  require low < high, low.trailing_zeros() == high.trailing_zeros()
  claim low < high & (high - 1) < high by bits
  claim (high & (high - 1)).trailing_zeros() > high.trailing_zeros() by bits
}

// `last_expiry[n]` is the latest of the expiries that have n trailing zeros, if there are any.
spec fn are_latest(last_expiry: [u64], expiries: [u64]) -> Bool {
  last_expiry.size == 65
    and (every zeros in 0..65 {
      last_expiry[zeros].trailing_zeros() != zeros or expiries.has(last_expiry[zeros])
    })
    and every expiry in expiries {
      last = last_expiry[expiry.trailing_zeros()]
      last.trailing_zeros() == expiry.trailing_zeros() and expiry <= last
    }
}

// A count of different times doesn't depend on their order, or on how often each comes.
pub proof fn same_times(a: [u64], b: [u64]) {
  require every time in a { b.has(time) }
  require every time in b { a.has(time) }
  claim different(a) == different(b)
}

pub proof fn order_is_ignored(counts: Counts, a: [Timer], b: [Timer]) {
  require counts.are_for(a), is_permutation(a, b)
  claim counts.are_for(b)

  same_times(deadlines(a), deadlines(b))
  same_times(expiries(a), expiries(b))
  prove every times: List<u64> { serves(times, a) == serves(times, b) }
}

// Some timer's window ends at each of the best schedule's wakeups. Those timers are its leaders.
spec fn wakeups_of(leaders: [Timer]) -> [u64] { leaders.map(leader => leader.latest()) }

// The leaders' wakeups serve the timers so far, and no two of their windows overlap. Only the last
// leader's window is still open at `now`, the latest deadline.
spec fn are_leaders(leaders: [Timer], timers: [Timer], now: u64) -> Bool {
  (every leader in leaders { timers.has(leader) })
    and (every timer in timers { timer.deadline <= now })
    and (every timer in timers {
      any i in 0..leaders.size { is_in_window(timer, leaders[i].latest()) }
    })
    and (every j in 0..leaders.size {
      every i in 0..j { leaders[i].latest() < leaders[j].deadline }
    })
    and every i in 0..leaders.size { (now <= leaders[i].latest()) == (i == leaders.size - 1) }
}

spec fn leaders_after(leaders: [Timer], timer: Timer) -> [Timer] {
  last = leaders.last() else return [timer]
  if timer.deadline > last.latest() { return leaders + [timer] }
  if timer.latest() < last.latest() {
    leaders.with_item_at(leaders.size - 1, timer)
  } else {
    leaders
  }
}

proof fn one_more_timer(leaders: [Timer], timers: [Timer], now: u64, timer: Timer) {
  require are_leaders(leaders, timers, now), now <= timer.deadline
  claim are_leaders(leaders_after(leaders, timer), timers + [timer], timer.deadline)
}

proof fn leaders_are_fewest(leaders: [Timer], timers: [Timer], now: u64) {
  require are_leaders(leaders, timers, now), leaders.size <= Size.max_items()
  claim is_fewest(leaders.size, timers)

  prove serves(wakeups_of(leaders), timers)

  prove every times: List<u64> {
    if serves(times, timers) { times.size >= leaders.size }
  } by {
    one_wakeup_for_each(leaders, times)
  }
}

// Timers whose windows don't overlap can't share a wakeup.
proof fn one_wakeup_for_each(leaders: [Timer], times: [u64]) {
  require every j in 0..leaders.size {
    every i in 0..j { leaders[i].latest() < leaders[j].deadline }
  }

  require serves(times, leaders)
  claim times.size >= leaders.size

  pigeonhole(leaders, leader => time_for(leader, times), times)
}

pub spec fn time_for(timer: Timer, times: [u64]) -> u64 {
  claim if (any time in times { is_in_window(timer, time) }) {
    times.has(result) and is_in_window(timer, result)
  }

  at = times.find_where(time => is_in_window(timer, time)) else return 0
  times[at]
}
