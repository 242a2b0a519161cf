import ./helpers { random_trace, trace_of }
import ./rounding { round_bit_by_bit }

fn cancel_time(trace: Trace, timer: Size) -> u64? {
  trace.cancels.first_where(cancel => cancel.timer == timer)?.at
}

// Whether the timer would fire, if it were due at this time.
fn would_fire(trace: Trace, timer: Size, time: u64) -> Bool {
  at = cancel_time(trace, timer) else return true
  time < at
}

expect count_wakeups([]) == 0
expect count_wakeups([none, 9, 0, none, 9, u64.max_value()]) == 3

test "a cancel at the deadline spares an unmerged wakeup, and one at the window's end the fewest" {
  (at, unmerged, fewest) = each((10, 0, 0), (11, 1, 0), (15, 1, 0), (16, 1, 1))
  trace = trace_of("0 set a 10 5\n{at} cancel a")
  expect count_unmerged(trace) == unmerged and count_fewest(trace) == fewest
}

test "each timer fires in its window unless it's canceled in time" (seed: u64, steps: u8) {
  trace = random_trace(seed, steps, pace: 3, reach: 30, max_slack: 12)
  fires = Fires.of(trace)
  for i, timer in trace.timers {
    expiry = round_bit_by_bit(timer)
    expect fires.rounding[i] == if would_fire(trace, i, expiry) { some(expiry) } else { none }
    match fires.tree[i] {
      some(time) => expect timer.deadline <= time <= timer.latest() and would_fire(trace, i, time)
      none => expect not would_fire(trace, i, timer.latest())
    }
  }

  for times in [fires.rounding, fires.tree] {
    expect count_wakeups(times) == Set.of(times.filter_map(time => time)).size
    expect count_wakeups(times) >= count_fewest(trace)
  }
}

// Every window is inside 0..8, so each set of wakeups is the bits of a byte.
test "the fewest wakeups match a search of every schedule" (picks: List<(u8, u8, u8)>) {
  var trace = Trace.new()
  for (a, b, _) in picks {
    trace.set("t", Timer { deadline: a % 8, slack: b % (8 - a % 8) })
  }

  for at in 0..10 {
    trace.advance(u64(at))
    for timer, (_, _, cancel) in picks {
      if cancel % 12 == at { trace.cancel(timer) }
    }
  }

  var best = 8
  for schedule in 0..256 {
    if serves_all(schedule, trace) { best = min(best, schedule.count_ones()) }
  }

  expect count_fewest(trace) == best
}

// Each timer has some time in its window at which the machine wakes, or by which it's canceled.
fn serves_all(schedule: Int, trace: Trace) -> Bool {
  every i in 0..trace.timers.size {
    any time in Int(trace.timers[i].deadline)..Int(trace.timers[i].latest()) + 1 {
      (schedule >> time) & 1 == 1 or not would_fire(trace, i, u64(time))
    }
  }
}
