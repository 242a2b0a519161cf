import ./layout { Narrow }
import ./timer { Timer }

// The narrowest layout for these timers, and the timers in it.
pub fn narrowed(timers: [Timer]) -> (Narrow, List<u64>)? {
  max_deadline = timers.map(timer => timer.deadline).max() else 0
  max_slack = timers.map(timer => timer.slack).max() else 0
  narrow = try Narrow.fitting(timers.size, max_deadline, max_slack)
  (narrow, timers.map(timer => narrow.pack(timer)))
}
