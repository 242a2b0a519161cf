// Stops timing an approach once it has had its time. By itself, extra/timing rounds each round up
// to whole calls, and lets a slow case run for twice as long as it was given.

// With fewer rounds, extra/timing can't call either approach faster.
const min_rounds = 6

pub type Budget { time_left: Duration, is_warm: Bool = false, rounds: Int = 0 }

pub fn Budget.new(time: Duration) -> Budget { Budget { time_left: time } }

// Runs a round, unless the time is used up. The first is a warm-up, which doesn't count.
pub fn Budget.run_round(edit self, round: fn()) {
  if @time_left <= 0s and @rounds >= min_rounds { return }

  start = Clock.monotonic()
  round()
  if @is_warm {
    @time_left -= Clock.monotonic() - start
    @rounds += 1
  }

  @is_warm = true
}
