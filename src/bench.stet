// Runs both approaches on each load, or on a trace.
import ./approach { Approach }
import ./coalescing
import ./fires { Fires, wakeups_for }
import ./layout { Layout, Narrow, Wide, holds, unpacked }
import ./loads { Load, Loads, Shape }
import ./timer { Timer, are_in_order }
import ./trace { Cancel, Trace, are_cancels_for, outcomes }
import ./turns { Rounds, time_in_turns }
import ./wakeups

// `unmerged` is what the timers would need if each fired at its soft deadline.
pub data WakeupCounts { unmerged: Size, rounding: Size, tree: Size, fewest: Size }

// This leaves out the tree's count, which a timed run gets by way of extra/timing, where no proof
// can follow.
spec fn WakeupCounts.are_for(self, timers: [Timer]) -> Bool {
  wakeups.Counts { unmerged: @unmerged, rounding: @rounding, fewest: @fewest }.are_for(timers)
}

// The timed rounds, and the size of the timers that they were given.
pub data Timings { rounds: Rounds, timer_bytes: Size }

pub data Measurement { name: Text, wakeups: WakeupCounts, timings: Timings? }

// There's a row for each chosen load, with the counts for that load's timers.
spec fn are_rows_for<L: Layout>(rows: [Measurement], chosen: [Load], drawn: Loads<L>) -> Bool {
  rows.size == chosen.size and every i in 0..chosen.size {
    rows[i].name == chosen[i].name and rows[i].wakeups.are_for(drawn.timers(chosen[i]))
  }
}

// With no `time_per_case`, nothing is timed.
pub fn measure(chosen: [Load], shape: Shape, time_per_case: Duration?) -> List<Measurement> {
  claim match shape.narrow_layout() {
    some(layout) => are_rows_for(result, chosen, loads.draw(layout, shape))
    none => are_rows_for(result, chosen, loads.draw(Wide {}, shape))
  }

  // No pass is over timers of another size than the one that's named.
  claim every row in result {
    if row.timings is some(timings) {
      (timings.timer_bytes == 8 and Approach.fire_times<Wide> never called)
        or (timings.timer_bytes == 16 and Approach.fire_times<Narrow> never called)
    }
  }

  narrow = shape.narrow_layout() else return measure_in(Wide {}, chosen, shape, time_per_case)
  measure_in(narrow, chosen, shape, time_per_case)
}

// Loads are timed one at a time, with nothing else running, since anything that shared the caches
// or the memory bus would change the timings.
fn measure_in<L: Layout>(
  layout: L,
  chosen: [Load],
  shape: Shape,
  time_per_case: Duration?,
) -> List<Measurement> {
  proved require shape.fits(layout)
  claim are_rows_for(result, chosen, loads.draw(layout, shape))
  claim every row in result {
    if row.timings is some(timings) { timings.timer_bytes == L.timer_bytes }
  }

  all_counts = count_wakeups(layout, chosen, shape)
  var rows = List<Measurement>()
  for at, load in chosen {
    timers = loads.generate(layout, load, shape)
    rows.push(measure_load(layout, load, timers, all_counts[at], time_per_case))
  }

  rows
}

// The counts have to be those of the timers that are timed, though they come from a sorted copy.
fn measure_load<L: Layout>(
  layout: L,
  load: Load,
  timers: [L.Packed],
  counts: wakeups.Counts,
  time_per_case: Duration?,
) -> Measurement {
  proved require counts.are_for(unpacked(layout, timers)) and timers.size <= L.max_index
  claim result.name == load.name and result.wakeups.are_for(unpacked(layout, timers))
  claim if result.timings is some(timings) { timings.timer_bytes == L.timer_bytes }

  time = time_per_case else {
    tree = coalescing.schedule(layout, timers).wakeups
    return Measurement { name: load.name, wakeups: WakeupCounts.of(counts, tree), timings: none }
  }

  (timings, tree) = time_both(layout, timers, time)
  Measurement { name: load.name, wakeups: WakeupCounts.of(counts, tree), timings }
}

fn WakeupCounts.of(counts: wakeups.Counts, tree: Size) -> WakeupCounts {
  WakeupCounts { unmerged: counts.unmerged, rounding: counts.rounding, tree, fewest: counts.fewest }
}

fn count_wakeups<L: Layout>(layout: L, chosen: [Load], shape: Shape) -> List<wakeups.Counts> {
  proved require shape.fits(layout)
  claim result.size == chosen.size and every i in 0..chosen.size {
    result[i].are_for(loads.draw(layout, shape).timers(chosen[i]))
  }

  claim never panics

  in_order = loads.in_order(layout, shape)
  counts = chosen.map(load => count_load(in_order, load))
  spec drawn = loads.draw(layout, shape)
  prove every i in 0..chosen.size { counts[i].are_for(drawn.timers(chosen[i])) } by {
    wakeups.order_is_ignored(counts[i], in_order.timers(chosen[i]), drawn.timers(chosen[i]))
  }

  counts
}

fn count_load<L: Layout>(in_order: Loads<L>, load: Load) -> wakeups.Counts {
  proved require are_in_order(in_order.timers(load))
  claim result.are_for(in_order.timers(load))

  wakeups.count(in_order.size(), i => in_order.timer_at(load, i), proof_only(in_order.timers(load)))
}

// Returns the tree's wakeups with the timings.
fn time_both<L: Layout>(layout: L, timers: [L.Packed], time_per_case: Duration) -> (Timings, Size) {
  proved require timers.size <= L.max_index

  var tree_wakeups: Size = 0
  rounds = time_in_turns(timers, timers.size, time_per_case, (approach, batch) => {
    claim approach.gives(unpacked(layout, batch), result)
    claim Approach.fire_times.calls.size == 1

    approach.fire_times(layout, batch, edit tree_wakeups)
  })

  (Timings { rounds, timer_bytes: L.timer_bytes }, tree_wakeups)
}

// Nothing is timed with no `time_per_case`, or if every set is missed.
pub fn measure_trace(trace: Trace, time_per_case: Duration?) -> Measurement {
  claim result.wakeups.rounding == wakeups_for(Fires.of(trace).rounding)
  claim result.wakeups.tree == wakeups_for(Fires.of(trace).tree)
  claim result.wakeups.unmerged
    == wakeups_for(outcomes(trace.cancels, wakeups.deadlines(trace.timers)))
  claim fires.is_fewest(result.wakeups.fewest, trace)
  claim result.wakeups.fewest
    <= min(result.wakeups.unmerged, min(result.wakeups.rounding, result.wakeups.tree))

  // No pass is over timers of another size than the one that's named.
  claim if result.timings is some(timings) {
    (timings.timer_bytes == 8 and Approach.due_times<Wide> never called)
      or (timings.timer_bytes == 16 and Approach.due_times<Narrow> never called)
  }

  Measurement {
    name: "trace",
    wakeups: count_trace(trace),
    timings: if trace.timers.is_empty() {
      none
    } else {
      time_per_case.map(time => time_trace(trace, time))
    },
  }
}

fn count_trace(trace: Trace) -> WakeupCounts {
  times = Fires.of(trace)
  prove fires.honors(outcomes(trace.cancels, wakeups.deadlines(trace.timers)), trace)
  WakeupCounts {
    unmerged: fires.count_unmerged(trace),
    rounding: fires.count_wakeups(times.rounding),
    tree: fires.count_wakeups(times.tree),
    fewest: fires.count_fewest(trace),
  }
}

// A trace on its way through extra/timing, where only its type can say that the cancels still fit.
type PackedTrace<L: Layout> { layout: L, timers: [L.Packed], cancels: [Cancel] }
  claim are_cancels_for(@cancels, unpacked(@layout, @timers))

fn time_trace(trace: Trace, time_per_case: Duration) -> Timings {
  narrow = trace.narrow_layout() else return time_trace_in(Wide {}, trace, time_per_case)
  time_trace_in(narrow, trace, time_per_case)
}

fn time_trace_in<L: Layout>(layout: L, trace: Trace, time_per_case: Duration) -> Timings {
  proved require every timer in trace.timers { holds(layout, timer) }

  timers = trace.timers.map(timer => layout.pack(timer))

  // Packing loses nothing, so the timed timers are the counted ones.
  prove unpacked(layout, timers) == trace.timers
  packed = PackedTrace<L> { layout, timers, cancels: trace.cancels }
  rounds = time_in_turns(packed, timers.size, time_per_case, (approach, batch) => {
    claim approach.replays(unpacked(batch.layout, batch.timers), batch.cancels, result)
    claim Approach.due_times.calls.size == 1

    approach.due_times(batch.layout, batch.timers, batch.cancels)
  })

  Timings { rounds, timer_bytes: L.timer_bytes }
}
