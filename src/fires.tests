import ./helpers { Event, random_events, trace_from, trace_of }
import ./rounding { round_bit_by_bit }

fn cancel_time(trace: Trace, timer: Size) -> u64? {
  trace.cancels.first_where(cancel => cancel.timer == timer)?.at
}

// Whether the timer would fire, if it were due at this time.
fn would_fire(trace: Trace, timer: Size, time: u64) -> Bool {
  at = cancel_time(trace, timer) else return true
  time < at
}

// Each timer that isn't missed, as it was given, and when it was set.
fn sets_in(events: [Event]) -> List<(u64, Timer)> {
  events.filter_map(event => if event is :set(at, _, timer) and not event.is_missed() {
    some((at, timer))
  } else {
    none
  })
}

expect count_wakeups([]) == 0
expect count_wakeups([none, 9, 0, none, 9, u64.max_value()]) == 3

test "a cancel at the deadline spares an unmerged wakeup, and one at the window's end the fewest" {
  (at, unmerged, fewest) = each((10, 0, 0), (11, 1, 0), (15, 1, 0), (16, 1, 1))
  trace = trace_of("0 set a 10 5\n{at} cancel a")
  expect count_unmerged(trace) == unmerged and count_fewest(trace) == fewest
}

test "each timer fires in its window unless it's canceled in time" (seed: u64, steps: u8) {
  events = random_events(seed, steps, pace: 3, reach: 30, max_slack: 12, late_percent: each(0, 40))
  trace = trace_from(events)
  fires = Fires.of(trace)
  var unmerged = Set<u64>()
  for i, (at, timer) in sets_in(events) {
    opens = if timer.deadline < at { at } else { timer.deadline }
    if would_fire(trace, i, opens) { unmerged.add(opens) }
    expiry = round_bit_by_bit(Timer { deadline: opens, slack: timer.latest() - opens })
    expect fires.rounding[i] == if would_fire(trace, i, expiry) { some(expiry) } else { none }
    match fires.tree[i] {
      some(time) => expect opens <= time <= timer.latest() and would_fire(trace, i, time)
      none => expect not would_fire(trace, i, timer.latest())
    }
  }

  expect count_unmerged(trace) == unmerged.size
  for times in [fires.rounding, fires.tree] {
    expect count_wakeups(times) == Set.of(times.filter_map(time => time)).size
    expect count_wakeups(times) >= count_fewest(trace)
  }
}

// Every window is inside 0..8, so each set of wakeups is the bits of a byte.
test "the fewest wakeups match a search of every schedule" (picks: List<(u8, u8, u8, u8)>) {
  may_be_late = each(false, true)
  var events = List<Event>(), cancel_times = List<u64>()
  for now in 0..10 {
    for (a, b, cancel, at) in picks {
      timer = Timer { deadline: a % 8, slack: b % (8 - a % 8) }
      set_at = if may_be_late { at % (timer.latest() + 2) } else { 0 }
      if set_at == now {
        events.push(:set(set_at, cancel_times.size, timer))
        if set_at <= timer.latest() { cancel_times.push(set_at + cancel % 12) }
      }
    }

    for name, at in cancel_times {
      if at == now { events.push(:cancel(at, name)) }
    }
  }

  (trace, sets) = (trace_from(events), sets_in(events))
  var best = 8
  for schedule in 0..256 {
    if serves_all(schedule, trace, sets) { best = min(best, schedule.count_ones()) }
  }

  expect count_fewest(trace) == best
}

// Each timer has some time in its window, and not before it's set, at which the machine wakes or by
// which it's canceled.
fn serves_all(schedule: Int, trace: Trace, sets: [(u64, Timer)]) -> Bool {
  every i in 0..sets.size {
    (at, timer) = sets[i]
    any time in Int(timer.deadline)..Int(timer.latest()) + 1 {
      time >= at and ((schedule >> time) & 1 == 1 or not would_fire(trace, i, u64(time)))
    }
  }
}
