import ./helpers { narrowed }
import ./layout { Wide }

const last_time = u64.max_value()
const top_bit = u64(1) << 63

fn expect_rounding(deadline: u64, slack: u64, expected: u64) {
  expect round_bit_by_bit(Timer { deadline, slack }) == expected
  expect round(Timer { deadline, slack }) == expected
}

test "an expiry moves to the coarsest boundary that its slack reaches" {
  expect_rounding(1000, 0, 1000)
  expect_rounding(1000, 7, 1000)
  expect_rounding(1000, 8, 1008)
  expect_rounding(1000, 23, 1008)
  expect_rounding(1000, 24, 1024)
  expect_rounding(1024, 1023, 1024)
  expect_rounding(1024, 1024, 2048)
}

test "windows at the ends of the clock" {
  expect_rounding(0, each(0, 1, last_time), 0)
  expect_rounding(1, last_time - 1, top_bit)
  expect_rounding(top_bit - 1, 1, top_bit)
  expect_rounding(top_bit, top_bit - 1, top_bit)
  expect_rounding(last_time - 2, 2, last_time - 1)
  expect_rounding(last_time, 0, last_time)
}

test "matches a search of the whole window" (deadline: u32, slack: u8) {
  window = List.filled_by(Int(slack) + 1, offset => u64(deadline) + u64(offset))
  coarsest = window.max_by(time => time.trailing_zeros()) else panic("a window isn't empty")
  expect_rounding(deadline, slack, coarsest)
}

test "windows that start or end beside each power of two" {
  var times = List<u64>()
  for bit in 0..64 {
    times.extend([(u64(1) << bit) - 1, u64(1) << bit, (u64(1) << bit) + 1])
  }

  for deadline in times {
    for latest in times.filter(time => time >= deadline) {
      timer = Timer { deadline, slack: latest - deadline }
      expect round(timer) == round_bit_by_bit(timer)
    }
  }
}

test "a list of timers is rounded in order" (timers: List<Timer>) {
  expect fire_times(Wide {}, timers) == timers.map(timer => round_bit_by_bit(timer))
}

test "and so is one in the narrow layout" (pairs: List<(u32, u32)>) {
  timers = pairs.map(((deadline, slack)) => Timer { deadline, slack })
  (narrow, packed) = narrowed(timers) else panic("two halves fit")
  expect fire_times(narrow, packed) == timers.map(timer => round_bit_by_bit(timer))
}
