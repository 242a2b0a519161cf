// Says when an approach has had its time. By itself, extra/timing rounds each round up to whole
// calls, and only stops a slow case at twice its time, while the other cases go on.

// With fewer rounds, extra/timing can't call either approach faster.
const min_rounds = 6

pub type Budget { time: Duration, used_ns: Int = 0, is_warm: Bool = false, rounds: Int = 0 }

pub fn Budget.new(time: Duration) -> Budget { Budget { time } }

pub fn Budget.is_spent(self) -> Bool { @used_ns / 1000 >= @time.micros() and @rounds >= min_rounds }

// Runs a round and counts its time. The first is a warm-up, which doesn't count.
pub fn Budget.run_round(edit self, round: fn()) {
  // This is extra/timing's own clock, so a budget counts all the time that extra/timing does.
  start = FineClock.nanos()
  round()
  if @is_warm {
    @used_ns += FineClock.nanos() - start
    @rounds += 1
  }

  @is_warm = true
}
