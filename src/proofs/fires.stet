// Why the fewest wakeups for a trace are the fewest for the timers that no cancel can stop.
part of fires

// They're just the timers that have no cancel by the end of their windows.
spec fn must_fire(timers: [Timer], trace: Trace) -> Bool {
  (every i in 0..trace.timers.size { can_be_spared(trace, i) or timers.has(trace.timers[i]) })
    and every timer in timers {
      any i in 0..trace.timers.size { trace.timers[i] == timer and not can_be_spared(trace, i) }
    }
}

spec fn can_be_spared(trace: Trace, i: Int) -> Bool {
  require 0 <= i < trace.timers.size

  is_canceled_by(trace.cancels, i, trace.timers[i].window().end)
}

spec fn without_repeats(times: [u64]) -> [u64] {
  claim result.size == different(times)
  claim every time in times { result.has(time) }
  claim every time in result { times.has(time) }
  claim every j in 0..result.size {
    every i in 0..j { result[i] != result[j] }
  }

  last = times.last() else return []
  earlier = times[..times.size - 1]
  if earlier.has(last) { without_repeats(earlier) } else { without_repeats(earlier) + [last] }
}

proof fn none_has_fewer(fewest: Int, timers: [Timer], trace: Trace, times: [u64?]) {
  require must_fire(timers, trace), wakeups.is_fewest(fewest, timers), honors(times, trace)
  claim wakeups_for(times) >= fewest

  spec fired = times.filter_map(time => time)
  prove wakeups.serves(without_repeats(fired), timers)
}

// Fires each timer at one of the wakeups, unless it can be spared.
spec fn schedule_at(wakeup_times: [u64], trace: Trace) -> [u64?] {
  range_list(0, trace.timers.size).map(i => if can_be_spared(trace, i) {
    none
  } else {
    some(wakeups.time_for(trace.timers[i], wakeup_times))
  })
}

proof fn serving_is_enough(wakeup_times: [u64], timers: [Timer], trace: Trace) {
  require must_fire(timers, trace), wakeups.serves(wakeup_times, timers)
  claim honors(schedule_at(wakeup_times, trace), trace)
  claim wakeups_for(schedule_at(wakeup_times, trace)) <= wakeup_times.size

  spec fired = schedule_at(wakeup_times, trace).filter_map(time => time)
  no_more_than(fired, wakeup_times)
}

proof fn no_more_than(times: [u64], others: [u64]) {
  require every time in times { others.has(time) }
  claim different(times) <= others.size

  pigeonhole(without_repeats(times), time => time, others)
}

proof fn only_those_count(fewest: Int, timers: [Timer], trace: Trace) {
  require must_fire(timers, trace), wakeups.is_fewest(fewest, timers)
  claim is_fewest(fewest, trace)

  prove every times: List<u64?> {
    if honors(times, trace) { wakeups_for(times) >= fewest }
  } by {
    none_has_fewer(fewest, timers, trace, times)
  }

  prove every wakeup_times: List<u64> {
    if wakeups.serves(wakeup_times, timers) {
      honors(schedule_at(wakeup_times, trace), trace)
        and wakeups_for(schedule_at(wakeup_times, trace)) <= wakeup_times.size
    }
  } by {
    serving_is_enough(wakeup_times, timers, trace)
  }
}
