import ./helpers { Event, canceling_missed, crowded_events, trace_from, trace_of }
import ./load_bench
import ./loads { Load, Shape }

test "a missed set leaves the wakeups and the fire times as a cancel of its name would" (
  picks: List<(u8, u8, u8, u8)>,
) {
  events = crowded_events(picks)
  (trace, with_cancels) = (trace_from(events), trace_from(canceling_missed(events)))
  expect measure(trace, none) == measure(with_cancels, none)
  expect Fires.of(trace) == Fires.of(with_cancels)
}

test "setting a load's timers in order of deadline only changes the tree's wakeups, to the fewest" (
  load: Load,
  seed: u64,
  size: u8,
  slack: u16,
) {
  shape = Shape {
    timers: Int(size) + 1,
    span: 1_000_000,
    min_slack: each(0, Int(slack)),
    max_slack: slack,
    seed,
  }

  timers = loads.generate(Wide {}, load, shape).sorted_by(timer => timer.deadline)
  in_order = measure(trace_from(List.filled_by(timers.size, i => Event.set(0, i, timers[i]))), none)
  expect in_order.counts == load_bench.measure([load], shape, none)[0].counts
  expect in_order.tree_wakeups == in_order.counts.fewest
}

type Bits = Int where 0 <= it <= 62

test "a trace's timers take 8 bytes just when a load's do: if their bits add up to 64 at most" (
  deadline_bits: Bits,
  any_slack_bits: Bits,
) {
  // The last two are on either side of the limit, where that can be reached.
  slack_bits = min(each(Int(any_slack_bits), 64 - deadline_bits, 65 - deadline_bits), 62)
  (span, slack) = (1 << deadline_bits, (1 << slack_bits) - 1)
  bytes = if deadline_bits + slack_bits <= 64 { 8 } else { 16 }

  shape = Shape { timers: 1, span, min_slack: 0, max_slack: slack, seed: 1 }
  expect load_bench.measure([:uniform], shape, 1ms)[0].timings?.timer_bytes == bytes

  trace = trace_of("0 set a {span - 1} 0\n0 set b 0 {slack}")
  expect measure(trace, 1ms).timings?.timer_bytes == bytes
}
