// Counts how often the machine has to wake, in one pass over timers in order of deadline.
import ./rounding
import ./timer { Timer }

// `unmerged` is what the timers would need if each fired at its soft deadline, and `fewest` is the
// least that any schedule could have, if it knew all the timers in advance.
pub data Counts { unmerged: Size, rounding: Size, fewest: Size }

// Timers that fire at the same time share a wakeup. `timer_at` gives the timers from 0 up to
// `size`.
pub simd fn count(size: Size, timer_at: pure fn(Size) -> Timer) -> Counts {
  require size <= Size.max_items()
  tested claim result.unmerged == Set.of(List.filled_by(size, i => timer_at(i).deadline)).size
  tested claim result.rounding
    == Set.of(List.filled_by(size, i => rounding.round(timer_at(i)))).size

  var counts = Counts { unmerged: 0, rounding: 0, fewest: 0 }, last_deadline: u64 = 0

  // An expiry with n trailing zeros is its deadline rounded up to a multiple of 2^n, so those come
  // in order too, and can only repeat the last of them. Each starts as a time that it can't be.
  var last_expiry = [u64(0); 65]
  last_expiry[64] = 1

  // The best schedule waits for the first window to end, fires every timer whose deadline has come,
  // and repeats.
  var next_wakeup: u64 = 0

  for i in 0..size {
    timer = timer_at(i)
    if timer.deadline < last_deadline { panic("the timers are in order of deadline") }
    counts.unmerged += Int((i == 0) | (timer.deadline > last_deadline))
    last_deadline = timer.deadline

    expiry = rounding.round(timer)
    counts.rounding += Int(expiry != last_expiry[expiry.trailing_zeros()])
    last_expiry[expiry.trailing_zeros()] = expiry

    needs_another = (i == 0) | (timer.deadline > next_wakeup)
    counts.fewest += Int(needs_another)
    next_wakeup = min(timer.latest(), if needs_another { u64.max_value() } else { next_wakeup })
  }

  counts
}
