// Counts and times both approaches on a trace.
import ./approach { Approach }
import ./fires { Fires, wakeups_for }
import ./layout { Layout, Narrow, Wide, holds, unpacked }
import ./measurement { Measurement, Timings }
import ./trace { Cancel, Trace, are_cancels_for, outcomes }
import ./turns { time_in_turns }
import ./wakeups { Counts }

// Nothing is timed with no `time_per_case`, or if every set is missed.
pub fn measure(trace: Trace, time_per_case: Duration?) -> Measurement {
  claim result.counts.rounding == wakeups_for(Fires.of(trace).rounding)
  claim result.tree_wakeups == wakeups_for(Fires.of(trace).tree)
  claim result.counts.unmerged
    == wakeups_for(outcomes(trace.cancels, wakeups.deadlines(trace.timers)))
  claim fires.is_fewest(result.counts.fewest, trace)
  claim result.counts.fewest
    <= min(result.counts.unmerged, min(result.counts.rounding, result.tree_wakeups))

  // No pass is over timers of another size than the one that's named.
  claim if result.timings is some(timings) {
    (timings.timer_bytes == 8 and Approach.due_times<Wide> never called)
      or (timings.timer_bytes == 16 and Approach.due_times<Narrow> never called)
  }

  (counts, tree_wakeups) = count_trace(trace)
  timings = if trace.timers.is_empty() {
    none
  } else {
    time_per_case.map(time => time_trace(trace, time))
  }

  Measurement { name: "trace", counts, tree_wakeups, timings }
}

// Returns the tree's wakeups with the other counts.
fn count_trace(trace: Trace) -> (Counts, Size) {
  // Firing each timer at its deadline is a schedule too, so it can't beat the fewest.
  claim result.0.fewest <= result.0.unmerged

  times = Fires.of(trace)
  counts = Counts {
    unmerged: fires.count_unmerged(trace),
    rounding: fires.count_wakeups(times.rounding),
    fewest: fires.count_fewest(trace),
  }

  (counts, fires.count_wakeups(times.tree))
}

// A trace on its way through extra/timing, where only its type can say that the cancels still fit.
type PackedTrace<L: Layout> { layout: L, timers: [L.Packed], cancels: [Cancel] }
  claim are_cancels_for(@cancels, unpacked(@layout, @timers))

fn time_trace(trace: Trace, time_per_case: Duration) -> Timings {
  narrow = trace.narrow_layout() else return time_trace_in(Wide {}, trace, time_per_case)
  time_trace_in(narrow, trace, time_per_case)
}

fn time_trace_in<L: Layout>(layout: L, trace: Trace, time_per_case: Duration) -> Timings {
  proved require every timer in trace.timers { holds(layout, timer) }

  timers = trace.timers.map(timer => layout.pack(timer))

  // Packing loses nothing, so the timed timers are the counted ones.
  prove unpacked(layout, timers) == trace.timers
  packed = PackedTrace<L> { layout, timers, cancels: trace.cancels }
  rounds = time_in_turns(packed, timers.size, time_per_case, (approach, batch) => {
    claim approach.replays(unpacked(batch.layout, batch.timers), batch.cancels, result)
    claim Approach.due_times.calls.size == 1

    approach.due_times(batch.layout, batch.timers, batch.cancels)
  })

  Timings { rounds, timer_bytes: L.timer_bytes }
}
