// Counts and times both approaches on each generated load.
import ./approach { Approach }
import ./coalescing
import ./layout { Layout, Narrow, Wide, unpacked }
import ./loads { Load, Loads, Shape }
import ./measurement { Measurement, Timings }
import ./timer { are_in_order }
import ./turns { time_in_turns }
import ./wakeups { Counts }

// There's a row for each chosen load, with the counts for that load's timers.
spec fn are_rows_for<L: Layout>(rows: [Measurement], chosen: [Load], drawn: Loads<L>) -> Bool {
  rows.size == chosen.size and every i in 0..chosen.size {
    rows[i].name == chosen[i].name and rows[i].counts.are_for(drawn.timers(chosen[i]))
  }
}

// With no `time_per_case`, nothing is timed.
pub fn measure(chosen: [Load], shape: Shape, time_per_case: Duration?) -> List<Measurement> {
  claim match shape.narrow_layout() {
    some(layout) => are_rows_for(result, chosen, loads.draw(layout, shape))
    none => are_rows_for(result, chosen, loads.draw(Wide {}, shape))
  }

  // No pass is over timers of another size than the one that's named.
  claim every row in result {
    if row.timings is some(timings) {
      (timings.timer_bytes == 8 and Approach.fire_times<Wide> never called)
        or (timings.timer_bytes == 16 and Approach.fire_times<Narrow> never called)
    }
  }

  narrow = shape.narrow_layout() else return measure_in(Wide {}, chosen, shape, time_per_case)
  measure_in(narrow, chosen, shape, time_per_case)
}

// Loads are timed one at a time, with nothing else running, since anything that shared the caches
// or the memory bus would change the timings.
fn measure_in<L: Layout>(
  layout: L,
  chosen: [Load],
  shape: Shape,
  time_per_case: Duration?,
) -> List<Measurement> {
  proved require shape.fits(layout)
  claim are_rows_for(result, chosen, loads.draw(layout, shape))
  claim every row in result {
    if row.timings is some(timings) { timings.timer_bytes == L.timer_bytes }
  }

  all_counts = count_loads(layout, chosen, shape)
  var rows = List<Measurement>()
  for at, load in chosen {
    timers = loads.generate(layout, load, shape)
    rows.push(measure_load(layout, load, timers, all_counts[at], time_per_case))
  }

  rows
}

// The counts have to be those of the timers that are timed, though they come from a sorted copy.
fn measure_load<L: Layout>(
  layout: L,
  load: Load,
  timers: [L.Packed],
  counts: Counts,
  time_per_case: Duration?,
) -> Measurement {
  proved require counts.are_for(unpacked(layout, timers)) and timers.size <= L.max_index
  claim result.name == load.name and result.counts.are_for(unpacked(layout, timers))
  claim if result.timings is some(timings) { timings.timer_bytes == L.timer_bytes }

  time = time_per_case else {
    tree_wakeups = coalescing.schedule(layout, timers).wakeups
    return Measurement { name: load.name, counts, tree_wakeups, timings: none }
  }

  (timings, tree_wakeups) = time_both(layout, timers, time)
  Measurement { name: load.name, counts, tree_wakeups, timings }
}

fn count_loads<L: Layout>(layout: L, chosen: [Load], shape: Shape) -> List<Counts> {
  proved require shape.fits(layout)
  claim result.size == chosen.size and every i in 0..chosen.size {
    result[i].are_for(loads.draw(layout, shape).timers(chosen[i]))
  }

  claim never panics

  in_order = loads.in_order(layout, shape)
  counts = chosen.map(load => count_load(in_order, load))
  spec drawn = loads.draw(layout, shape)
  prove every i in 0..chosen.size { counts[i].are_for(drawn.timers(chosen[i])) } by {
    wakeups.order_is_ignored(counts[i], in_order.timers(chosen[i]), drawn.timers(chosen[i]))
  }

  counts
}

fn count_load<L: Layout>(in_order: Loads<L>, load: Load) -> Counts {
  proved require are_in_order(in_order.timers(load))
  claim result.are_for(in_order.timers(load))

  wakeups.count(in_order.size(), i => in_order.timer_at(load, i), proof_only(in_order.timers(load)))
}

// Returns the tree's wakeups with the timings.
fn time_both<L: Layout>(layout: L, timers: [L.Packed], time_per_case: Duration) -> (Timings, Size) {
  proved require timers.size <= L.max_index

  var tree_wakeups: Size = 0
  rounds = time_in_turns(timers, timers.size, time_per_case, (approach, batch) => {
    claim approach.gives(unpacked(layout, batch), result)
    claim Approach.fire_times.calls.size == 1

    approach.fire_times(layout, batch, edit tree_wakeups)
  })

  (Timings { rounds, timer_bytes: L.timer_bytes }, tree_wakeups)
}
