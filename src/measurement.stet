// What's found out about one load, or a trace.
import ./turns { Rounds }
import ./wakeups { Counts }

// The timed rounds, and the size of the timers that they were given.
pub data Timings { rounds: Rounds, timer_bytes: Size }

// A row of the report. The tree's wakeups are apart from the other counts because a timed load gets
// them by way of extra/timing, where no proof can follow.
pub data Measurement { name: Text, counts: Counts, tree_wakeups: Size, timings: Timings? }
