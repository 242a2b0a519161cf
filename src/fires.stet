// What becomes of each of a trace's timers under each approach. The list and the counts both come
// from here.
import ./layout { Wide }
import ./replay
import ./rounding { is_coarsest }
import ./timer { is_in_window }
import ./trace { Trace, is_canceled_by }

// Each timer's fire time, or none if it's canceled.
pub data Fires { rounding: List<u64?>, tree: List<u64?> }

// A timer only fires inside its window, and before any cancel. It's only lost to a cancel that
// comes by the end of its window.
pub spec fn honors(times: [u64?], trace: Trace) -> Bool {
  times.size == trace.timers.size and every i in 0..times.size {
    match times[i] {
      some(time) =>
        is_in_window(trace.timers[i], time) and not is_canceled_by(trace.cancels, i, time)
      none => is_canceled_by(trace.cancels, i, trace.timers[i].window().end)
    }
  }
}

pub fn Fires.of(trace: Trace) -> Fires {
  claim honors(result.rounding, trace) and honors(result.tree, trace)
  claim every i in 0..trace.timers.size {
    match result.rounding[i] {
      some(time) => is_coarsest(trace.timers[i], time)
      none => is_canceled_by(trace.cancels, i, rounding.round(trace.timers[i]))
    }
  }

  Fires {
    rounding: trace.fire_times(rounding.fire_times(Wide {}, trace.timers)),
    tree: trace.fire_times(replay.due_times(Wide {}, trace.timers, trace.cancels)),
  }
}
