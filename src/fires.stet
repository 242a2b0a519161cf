// What becomes of each of a trace's timers under each approach. The list and the counts both come
// from here.
part proofs/fires

import sorted/numbers
import ./layout { Wide }
import ./replay
import ./rounding { is_coarsest }
import ./timer { Timer, is_in_window }
import ./trace { SetEvent, Trace, is_canceled_by, not_missed, outcomes }
import ./wakeups { deadlines, different }

// Each timer's fire time, or none if it's canceled.
pub data Fires { rounding: List<u64?>, tree: List<u64?> }

// A timer only fires inside its window, and before any cancel. It's only lost to a cancel that
// comes by the end of its window.
pub spec fn honors(times: [u64?], trace: Trace) -> Bool {
  times.size == trace.timers.size and every i in 0..times.size {
    match times[i] {
      some(time) =>
        is_in_window(trace.timers[i], time) and not is_canceled_by(trace.cancels, i, time)
      none => is_canceled_by(trace.cancels, i, trace.timers[i].window().end)
    }
  }
}

// No timer fires before it's set, before the deadline that it was given, or beyond its slack.
spec fn are_timely(times: [u64?], sets: [SetEvent]) -> Bool {
  times.size == sets.size and every i in 0..times.size {
    if times[i] is some(time) { time >= sets[i].at and is_in_window(sets[i].timer, time) }
  }
}

pub fn Fires.of(trace: Trace) -> Fires {
  claim honors(result.rounding, trace) and honors(result.tree, trace)
  claim are_timely(result.rounding, not_missed(trace.sets))
    and are_timely(result.tree, not_missed(trace.sets))
  claim replay.follows_policy(trace.timers, trace.cancels, result.tree)
  claim every i in 0..trace.timers.size {
    match result.rounding[i] {
      some(time) => is_coarsest(trace.timers[i], time)
      none => is_canceled_by(trace.cancels, i, rounding.round(trace.timers[i]))
    }
  }

  Fires {
    rounding: trace.fire_times(rounding.fire_times(Wide {}, trace.timers)),
    tree: trace.fire_times(replay.due_times(Wide {}, trace.timers, trace.cancels)),
  }
}

// Only the timers that fire cause wakeups.
pub spec fn wakeups_for(times: [u64?]) -> Int { different(times.filter_map(time => time)) }

pub fn count_wakeups(times: [u64?]) -> Size {
  claim result == wakeups_for(times)

  var fired = times.filter_map(time => time)
  spec all = fired
  numbers.sort_u64s(edit fired)
  fired.dedup()
  proof wakeups.same_times(all, fired)
  prove every j in 0..fired.size {
    every i in 0..j { fired[i] < fired[j] }
  }

  fired.size
}

// The wakeups if each timer were due at its soft deadline.
pub fn count_unmerged(trace: Trace) -> Size {
  claim result == wakeups_for(outcomes(trace.cancels, deadlines(trace.timers)))

  count_wakeups(trace.fire_times(trace.timers.map(timer => timer.deadline)))
}

// Some schedule has this many wakeups, and none has fewer.
pub spec fn is_fewest(count: Int, trace: Trace) -> Bool {
  (any times: List<u64?> { honors(times, trace) and wakeups_for(times) == count })
    and every times: List<u64?> {
      if honors(times, trace) { wakeups_for(times) >= count }
    }
}

// The best schedule holds a timer back for any cancel that comes by the end of its window, so it
// only has to serve the others.
pub fn count_fewest(trace: Trace) -> Size {
  claim is_fewest(result, trace)

  held = trace.fire_times(trace.timers.map(timer => timer.latest()))
  var timers = List<Timer>()
  for i, timer in trace.timers {
    // It has kept just the timers that can't be spared.
    invariant every j in 0..i { can_be_spared(trace, j) or timers.has(trace.timers[j]) }
    invariant every kept in timers {
      any j in 0..i { trace.timers[j] == kept and not can_be_spared(trace, j) }
    }

    if held[i] is not none { timers.push(timer) }
  }

  timers.sort_by(timer => timer.deadline)
  fewest = wakeups.count(timers.size, i => timers[i], proof_only(timers)).fewest
  proof only_those_count(fewest, timers, trace)
  fewest
}
