// Counts how often the machine has to wake.
import ./timer { Timer }

// Timers that fire at the same time share a wakeup.
pub fn count(take fire_times: List<u64>) -> Size {
  claim result == Set.of(old fire_times).size

  fire_times.sort()
  fire_times.dedup()

  // Neither list repeats a time, and each has all of the other's, so they're the same size.
  spec different = Set.of(old fire_times).keys()
  prove every time: u64 { fire_times.has(time) == (old fire_times).has(time) }
  proof pigeonhole(fire_times, time => time, different)
  proof pigeonhole(different, time => time, fire_times)

  fire_times.size
}

// The fewest wakeups that any schedule could have, if it knew all the timers in advance. It waits
// for the first window to end, fires every timer whose deadline has come, and repeats.
pub fn fewest(take timers: List<Timer>) -> Size {
  timers.sort_by(timer => timer.latest())
  var total = 0, last_wakeup: u64? = none
  for timer in timers {
    if last_wakeup is some(time) and timer.deadline <= time { continue }
    last_wakeup = timer.latest()
    total += 1
  }

  total
}
