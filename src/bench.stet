// Runs both approaches on each load.
import extra/timing
import ./approach { Approach }
import ./budget { Budget }
import ./layout { Layout, Wide }
import ./loads { Load, Loads, Shape }
import ./wakeups

// `unmerged` is what the timers would need if each fired at its soft deadline.
pub data WakeupCounts { unmerged: Size, rounding: Size, tree: Size, fewest: Size }

// How long each approach takes to give all of a load's timers their fire times, in each of the
// rounds that they shared.
pub data Timings { rounding: timing.Case, tree: timing.Case }
  where rounding.samples_ns.size == tree.samples_ns.size

pub data Measurement { load: Load, wakeups: WakeupCounts, timings: Timings }

pub fn measure(chosen: [Load], shape: Shape, time_per_case: Duration) -> List<Measurement> {
  narrow = shape.narrow_layout() else return measure_in(Wide {}, chosen, shape, time_per_case)
  measure_in(narrow, chosen, shape, time_per_case)
}

// Loads are timed one at a time, with nothing else running, since anything that shared the caches
// or the memory bus would change the timings.
fn measure_in<L: Layout>(
  layout: L,
  chosen: [Load],
  shape: Shape,
  time_per_case: Duration,
) -> List<Measurement> {
  proved require shape.fits(layout)

  all_counts = count_wakeups(layout, chosen, shape)
  List.filled_by(chosen.size, i => {
    (load, counts) = (chosen[i], all_counts[i])
    (timings, tree) = time_both(layout, loads.generate(layout, load, shape), time_per_case)
    Measurement { load, wakeups: WakeupCounts.of(counts, tree), timings }
  })
}

fn WakeupCounts.of(counts: wakeups.Counts, tree: Size) -> WakeupCounts {
  WakeupCounts { unmerged: counts.unmerged, rounding: counts.rounding, tree, fewest: counts.fewest }
}

fn count_wakeups<L: Layout>(layout: L, chosen: [Load], shape: Shape) -> List<wakeups.Counts> {
  proved require shape.fits(layout)
  claim result.size == chosen.size and every i in 0..chosen.size {
    result[i].are_for(loads.draw(layout, shape).timers(chosen[i]))
  }

  in_order = loads.in_order(layout, shape)
  counts = chosen.map(load => count_load(in_order, load))
  prove every i in 0..chosen.size {
    counts[i].are_for(loads.draw(layout, shape).timers(chosen[i]))
  } by {
    wakeups.order_is_ignored(
      counts[i],
      in_order.timers(chosen[i]),
      loads.draw(layout, shape).timers(chosen[i]),
    )
  }

  counts
}

fn count_load<L: Layout>(in_order: Loads<L>, load: Load) -> wakeups.Counts {
  claim result.are_for(in_order.timers(load))

  wakeups.count(in_order.size(), i => in_order.timer_at(load, i), proof_only(in_order.timers(load)))
}

// Returns the tree's wakeups with the timings.
fn time_both<L: Layout>(layout: L, timers: [L.Packed], time_per_case: Duration) -> (Timings, Size) {
  proved require timers.size <= L.max_index

  var tree_wakeups: Size = 0
  timings = time_in_turns(timers, time_per_case, (approach, batch) => {
    approach.fire_times(layout, batch, edit tree_wakeups)
  })

  (timings, tree_wakeups)
}

// The two take turns in each round, so a busy moment on the machine slows both. They also stop
// together, since one that went on alone would have the caches to itself.
fn time_in_turns<T>(
  timers: [T],
  time_per_case: Duration,
  fire_times: fn(Approach, [T]) -> List<u64>,
) -> Timings {
  inputs = timing.inputs([timers])
  var budgets = Approach.all.map(_ => Budget.new(time_per_case))
  report = timing.run(timing.Options { time_per_case }, (edit bench) => {
    if budgets.any(budget => budget.is_spent()) { return }
    for approach in Approach.all {
      budgets[Int(approach)].run_round(() => bench.time(approach.name, inputs, batch => {
        times = fire_times(approach, batch)
        if times.size != timers.size { panic("a timed pass covers every timer") }
        times
      }))
    }
  })

  Timings {
    rounding: report.get(Approach.rounding.name) else panic("rounding was timed"),
    tree: report.get(Approach.tree.name) else panic("the tree was timed"),
  }
}
