// Counts how often the machine has to wake, in one pass over timers in order of deadline.
part proofs/wakeups

import ./rounding { is_coarsest }
import ./timer { Timer, are_in_order, is_in_window }

// `unmerged` is what the timers would need if each fired at its soft deadline, and `fewest` is the
// least that any schedule could have, if it knew all the timers in advance.
pub data Counts { unmerged: Size, rounding: Size, fewest: Size }

// Timers that fire at the same time share a wakeup.
pub spec fn different(times: [u64]) -> Int { SpecSet.of(times).size() }

pub spec fn deadlines(timers: [Timer]) -> [u64] { timers.map(timer => timer.deadline) }
pub spec fn expiries(timers: [Timer]) -> [u64] { timers.map(timer => rounding.round(timer)) }

// Waking at these times lets every timer fire inside its window.
pub spec fn serves(times: [u64], timers: [Timer]) -> Bool {
  every timer in timers {
    any time in times { is_in_window(timer, time) }
  }
}

// Some schedule has this many wakeups, and none has fewer.
pub spec fn is_fewest(wakeups: Int, timers: [Timer]) -> Bool {
  (any times: List<u64> { times.size == wakeups and serves(times, timers) })
    and every times: List<u64> {
      if serves(times, timers) { times.size >= wakeups }
    }
}

pub spec fn Counts.are_for(self, timers: [Timer]) -> Bool {
  @unmerged == different(deadlines(timers))
    and @rounding == different(expiries(timers))
    and is_fewest(@fewest, timers)
}

// `timer_at` gives the timers from 0 up to `size`, so that no list of them has to be built.
pub simd fn count(
  size: Size,
  timer_at: pure fn(Size) -> Timer,
  timers: ProofOnly<List<Timer>>,
) -> Counts {
  require size <= Size.max_items()
  proved require timers.size == size and every i in 0..size { timer_at(i) == timers[i] }
  proved require are_in_order(timers)
  claim result.are_for(timers)

  var counts = Counts { unmerged: 0, rounding: 0, fewest: 0 }, last_deadline: u64 = 0

  // An expiry with n trailing zeros is its deadline rounded up to a multiple of 2^n, so those come
  // in order too, and can only repeat the last of them. Each starts as a time that it can't be.
  var last_expiry = [u64(0); 65]
  last_expiry[64] = 1

  // The best schedule waits for the first window to end, fires every timer whose deadline has come,
  // and repeats.
  var next_wakeup: u64 = 0
  spec var leaders: List<Timer> = []

  for i in 0..size {
    invariant every j in 0..i { timers[j].deadline <= last_deadline }
    invariant i == 0 or last_deadline == timers[i - 1].deadline
    invariant counts.unmerged == different(deadlines(timers)[..i])
    invariant counts.rounding == different(expiries(timers)[..i])
    invariant are_latest(last_expiry, expiries(timers)[..i])
    invariant are_leaders(leaders, timers[..i], last_deadline)
      and leaders.size == counts.fewest <= i
    invariant i == 0 or (leaders.last() is some(leader) and leader.latest() == next_wakeup)

    timer = timer_at(i)
    if timer.deadline < last_deadline { panic("the timers are in order of deadline") }
    proof one_more_timer(leaders, timers[..i], last_deadline, timer)
    spec leaders = leaders_after(leaders, timer)

    proof one_more_time(deadlines(timers)[..i], timer.deadline)
    counts.unmerged += Int((i == 0) | (timer.deadline > last_deadline))
    last_deadline = timer.deadline

    expiry = rounding.round(timer)
    prove every j in 0..i {
      if expiries(timers)[j].trailing_zeros() == expiry.trailing_zeros() {
        expiries(timers)[j] <= expiry
      }
    } by {
      rounding_keeps_order(timers[j], timer, expiries(timers)[j], expiry)
    }

    prove expiries(timers)[..i].has(expiry) == (expiry == last_expiry[expiry.trailing_zeros()])
    proof one_more_time(expiries(timers)[..i], expiry)
    counts.rounding += Int(expiry != last_expiry[expiry.trailing_zeros()])
    last_expiry[expiry.trailing_zeros()] = expiry

    needs_another = (i == 0) | (timer.deadline > next_wakeup)
    counts.fewest += Int(needs_another)
    next_wakeup = min(timer.latest(), if needs_another { u64.max_value() } else { next_wakeup })
  }

  proof leaders_are_fewest(leaders, timers, last_deadline)
  counts
}
