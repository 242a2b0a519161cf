// Runs both approaches on one load.
import extra/timing
import ./budget { Budget }
import ./coalescing
import ./loads { Load, Shape }
import ./rounding
import ./timer { Timer }
import ./wakeups

// `unmerged` is what the timers would need if each fired at its soft deadline.
pub data WakeupCounts { unmerged: Size, rounding: Size, tree: Size, fewest: Size }

// How long each approach takes to give all of a load's timers their fire times.
pub data Timings { rounding: timing.Case, tree: timing.Case }

pub data Measurement { load: Load, wakeups: WakeupCounts, timings: Timings }

pub fn measure(load: Load, shape: Shape, time_per_case: Duration) -> Measurement {
  timers = loads.generate(load, shape)
  (timings, tree_wakeups) = time_both(timers, time_per_case)
  Measurement { load, wakeups: count_wakeups(timers, tree_wakeups), timings }
}

fn count_wakeups(timers: [Timer], tree: Size) -> WakeupCounts {
  WakeupCounts {
    unmerged: wakeups.count(timers.map(timer => timer.deadline)),
    rounding: wakeups.count(rounding.fire_times(timers)),
    tree,
    fewest: wakeups.fewest(timers),
  }
}

// The two take turns in each round, so a busy moment on the machine slows both. It also
// returns the tree's wakeups, which saves building the tree once more to count them.
fn time_both(timers: [Timer], time_per_case: Duration) -> (Timings, Size) {
  inputs = timing.inputs([timers])
  var for_rounding = Budget.new(time_per_case), for_tree = Budget.new(time_per_case)
  var tree_wakeups: Size = 0
  report = timing.run(timing.Options { time_per_case }, (edit bench) => {
    for_rounding.run_round(
      () => bench.time("rounding", inputs, batch => rounding.fire_times(batch))
    )
    for_tree.run_round(() => bench.time("tree", inputs, batch => {
      schedule = coalescing.schedule(batch)
      tree_wakeups = schedule.wakeups
      schedule
    }))
  })

  timings = Timings {
    rounding: report.get("rounding") else panic("rounding was timed"),
    tree: report.get("tree") else panic("the tree was timed"),
  }

  (timings, tree_wakeups)
}
