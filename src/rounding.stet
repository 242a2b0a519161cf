// Rounds each timer's expiry to the coarsest boundary in its window, so that timers with nearby
// deadlines land on the same time without knowing about each other.
import ./layout { Layout }
import ./timer { Timer, is_in_window }

// No time in the timer's window has more trailing zero bits than this one.
pub spec fn is_coarsest(timer: Timer, time: u64) -> Bool {
  every other: u64 {
    if is_in_window(timer, other) { other.trailing_zeros() <= time.trailing_zeros() }
  }
}

// A time between `deadline` and `latest` can't be coarser than `expiry`, if the next coarser
// boundary below `latest` is already too early.
proof fn none_is_coarser(deadline: u64, latest: u64, expiry: u64, bit: Int, other: u64) {
  require 0 <= bit < 64, expiry == latest & (u64.max_value() <<% bit)
  require expiry & ~(u64(1) << bit) < deadline <= expiry
  claim if deadline <= other <= latest { other.trailing_zeros() <= expiry.trailing_zeros() }

  prove if other <= latest and other.trailing_zeros() > bit { other <= expiry & ~(u64(1) << bit) }
}

// The reference. It starts at the end of the window, and clears bits from the lowest one up, until
// clearing the next would make the timer fire early.
pub fn round_bit_by_bit(timer: Timer) -> u64 {
  claim is_in_window(timer, result)
  claim is_coarsest(timer, result)
  claim never panics
  claim terminates

  latest = timer.latest()
  var expiry = latest
  for bit in 0..64 {
    invariant expiry == if bit < 64 { latest & (u64.max_value() <<% bit) } else { 0 }

    cleared = expiry & ~(u64(1) << bit)
    if cleared < timer.deadline {
      prove is_coarsest(timer, expiry) by {
        prove every other: u64 {
          if timer.deadline <= other <= latest { other.trailing_zeros() <= expiry.trailing_zeros() }
        } by {
          none_is_coarser(timer.deadline, latest, expiry, bit, other)
        }
      }

      break
    }

    expiry = cleared
  }

  expiry
}

// Clearing bits never goes below the deadline, as long as it spares the highest bit in which
// `latest` and `deadline - 1` differ.
proof fn can_clear_below(deadline: u64, latest: u64, bit: Int) {
  require 0 < deadline <= latest, 0 <= bit < ((deadline - 1) ^ latest).bit_width()
  claim latest & (u64.max_value() <<% bit) >= deadline by { cases bit }
}

// One pass of the reference adds one bit to those that are cleared.
proof fn clears_one_more(time: u64, bit: Int) {
  require 0 < bit < 64
  claim (time & (u64.max_value() <<% (bit - 1))) & ~(u64(1) << (bit - 1))
    == time & (u64.max_value() <<% bit) by bits
}

// Finds the bit at which the reference would stop, with no loop. It's the highest bit in which the
// end of the window differs from the time just before the window.
pub inline fn round(timer: Timer) -> u64 {
  claim same as round_bit_by_bit

  if timer.deadline == 0 { return 0 }  // There's no time before this window.
  latest = timer.latest()
  stop_bit = ((timer.deadline - 1) ^ latest).bit_width() - 1

  // The reference clears each bit below that one, and then can't clear that one.
  prove every bit in 0..stop_bit + 1 {
    round_bit_by_bit.after(bit).expiry == latest & (u64.max_value() <<% bit)
  } by {
    can_clear_below(timer.deadline, latest, bit)
    if bit > 0 { clears_one_more(latest, bit) }
  }

  latest & (u64.max_value() <<% stop_bit)
}

// Returns each timer's fire time.
pub simd fn fire_times<L: Layout>(layout: L, timers: [L.Packed]) -> List<u64> {
  claim result.size == timers.size
  claim every i in 0..timers.size { is_in_window(layout.unpack(timers[i]), result[i]) }
  claim every i in 0..timers.size { is_coarsest(layout.unpack(timers[i]), result[i]) }
  claim every i in 0..timers.size { result[i] == round(layout.unpack(timers[i])) }
  claim never panics

  timers.map(timer => round(layout.unpack(timer)))
}
