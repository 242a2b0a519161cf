// Runs both approaches on one load.
import ./coalescing
import ./loads { Load, Shape }
import ./rounding
import ./timer { Timer }
import ./wakeups

// `unmerged` is what the timers would need if each fired at its soft deadline.
pub data WakeupCounts { unmerged: Size, rounding: Size, tree: Size, fewest: Size }

pub data Measurement { load: Load, wakeups: WakeupCounts }

pub fn measure(load: Load, shape: Shape) -> Measurement {
  timers = loads.generate(load, shape)
  Measurement { load, wakeups: count_wakeups(timers) }
}

fn count_wakeups(timers: [Timer]) -> WakeupCounts {
  WakeupCounts {
    unmerged: wakeups.count(timers.map(timer => timer.deadline)),
    rounding: wakeups.count(rounding.fire_times(timers)),
    tree: wakeups.count(coalescing.fire_times(timers)),
    fewest: wakeups.fewest(timers),
  }
}
