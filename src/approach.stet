// The work that's timed. An approach is both a column's name and what's run for it, so neither can
// be changed alone.
import ./coalescing { follows_policy }
import ./layout { Layout, unpacked }
import ./replay
import ./rounding
import ./timer { Timer }
import ./trace { Cancel, are_cancels_for, outcomes }
import ./wakeups { different, expiries }

pub type Approach = rounding | tree

pub spec fn Approach.gives(self, timers: [Timer], fire_times: [u64]) -> Bool {
  match self {
    :rounding => fire_times == expiries(timers)
    :tree => follows_policy(timers, fire_times)
  }
}

// Gives every timer its fire time. The tree also leaves its wakeups in `tree_wakeups`, which saves
// building it once more to count them.
pub fn Approach.fire_times<L: Layout>(
  self,
  layout: L,
  timers: [L.Packed],
  edit tree_wakeups: Size,
) -> List<u64> {
  claim @gives(unpacked(layout, timers), result)
  claim tree_wakeups == if self is :tree { different(result) } else { old tree_wakeups }

  // Work that doesn't change the result would still be in the timing.
  claim rounding.fire_times.calls.size == Int(self is :rounding)
  claim coalescing.schedule.calls.size == Int(self is :tree)

  match self {
    :rounding => rounding.fire_times(layout, timers)
    :tree => {
      schedule = coalescing.schedule(layout, timers)
      tree_wakeups = schedule.wakeups
      schedule.fire_times
    }
  }
}

pub spec fn Approach.replays(self, timers: [Timer], cancels: [Cancel], due: [u64]) -> Bool {
  match self {
    :rounding => due == expiries(timers)
    :tree => replay.follows_policy(timers, cancels, outcomes(cancels, due))
  }
}

// Gives each of a trace's timers the time that it's due. Rounding keeps nothing that a cancel would
// change, so only the tree has work to do for one.
pub fn Approach.due_times<L: Layout>(
  self,
  layout: L,
  timers: [L.Packed],
  cancels: [Cancel],
) -> List<u64> {
  proved require are_cancels_for(cancels, unpacked(layout, timers))
  claim @replays(unpacked(layout, timers), cancels, result)
  claim rounding.fire_times.calls.size == Int(self is :rounding)
  claim replay.due_times.calls.size == Int(self is :tree)

  match self {
    :rounding => rounding.fire_times(layout, timers)
    :tree => replay.due_times(layout, timers, cancels)
  }
}
