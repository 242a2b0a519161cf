// Rounds each timer's expiry to the coarsest boundary in its window, so that timers with nearby
// deadlines land on the same time without knowing about each other.
import ./timer { Timer, is_in_window }

// No time in the timer's window has more trailing zero bits than this one.
spec fn is_coarsest(timer: Timer, time: u64) -> Bool {
  every other: u64 {
    if is_in_window(timer, other) { other.trailing_zeros() <= time.trailing_zeros() }
  }
}

// A time between `deadline` and `latest` can't be coarser than `expiry`, if the next coarser
// boundary below `latest` is already too early.
proof fn none_is_coarser(deadline: u64, latest: u64, expiry: u64, bit: Int, other: u64) {
  require 0 <= bit < 64, expiry == latest & (u64.max_value() <<% bit)
  require expiry & ~(u64(1) << bit) < deadline <= expiry
  claim if deadline <= other <= latest { other.trailing_zeros() <= expiry.trailing_zeros() }

  prove expiry.trailing_zeros() >= bit by bits
  prove if other <= latest and other.trailing_zeros() > bit {
    other <= expiry & ~(u64(1) << bit)
  } by {
    cases bit
  }
}

// The reference. It starts at the end of the window, and clears bits from the lowest one up, until
// clearing the next would make the timer fire early.
pub fn round_bit_by_bit(timer: Timer) -> u64 {
  claim is_in_window(timer, result)
  claim is_coarsest(timer, result)
  claim never panics
  claim terminates

  latest = timer.latest()
  var expiry = latest
  for bit in 0..64 {
    invariant timer.deadline <= expiry <= latest
    invariant expiry == if bit < 64 { latest & (u64.max_value() <<% bit) } else { 0 }

    cleared = expiry & ~(u64(1) << bit)
    if cleared < timer.deadline {
      prove is_coarsest(timer, expiry) by {
        prove every other: u64 {
          if timer.deadline <= other <= latest { other.trailing_zeros() <= expiry.trailing_zeros() }
        } by {
          none_is_coarser(timer.deadline, latest, expiry, bit, other)
        }
      }

      break
    }

    expiry = cleared
  }

  expiry
}
