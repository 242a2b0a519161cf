import ./helpers { narrowed }

test "the largest timer that fits comes back whole, and one more bit doesn't fit" {
  slack_bits = each(0..64)
  largest = Timer { deadline: u64.max_value() >> slack_bits, slack: (u64(1) << slack_bits) - 1 }
  (narrow, packed) = narrowed([largest]) else panic("it fits")
  expect narrow.unpack(packed[0]) == largest
  expect narrow.unpack(Narrow.padding()).latest() >= largest.deadline
  expect Narrow.fitting(1, largest.deadline, largest.slack + 1) is none
}

test "timers come back whole, and sort by deadline" (pairs: List<(u32, u32)>) {
  timers = pairs.map(((deadline, slack)) => Timer { deadline, slack })
  (narrow, packed) = narrowed(timers) else panic("two halves fit")
  expect packed.map(timer => narrow.unpack(timer)) == timers

  var in_order = copy packed
  narrow.sort_by_deadline(edit in_order)
  expect in_order.map(timer => narrow.unpack(timer))
    == timers.sorted_by(timer => (timer.deadline, timer.slack))
}

expect Narrow.fitting(1, 0, u64.max_value()) is none
expect Narrow.fitting((1 << 32) - 1, 9, 9) is not none
expect Narrow.fitting(1 << 32, 9, 9) is none
