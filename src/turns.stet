// Times the two approaches in turns, and decides when to stop.
//
// Timing ends for both once either has had its time and there have been `min_rounds`, or else after
// `max_rounds`. By itself, extra/timing rounds each round up to whole calls, and only stops a slow
// case at twice its time, while the other cases go on.
import extra/timing
import ./approach { Approach }

// With fewer rounds, extra/timing can't call either approach faster.
const min_rounds = 6
const max_rounds = 100

// A turn's time includes reading the clock and taking over from the other approach, which can cost
// a microsecond. So an approach makes enough passes to fill about this long, whatever its time.
const min_turn = 100us

// How long each approach took to give all of the timers their fire times, in each of the rounds
// that they shared.
pub data Rounds { rounding: timing.Case, tree: timing.Case }
  where rounding.samples_ns.size == tree.samples_ns.size

// The two take turns in each round, so a busy moment on the machine slows both. They also stop
// together, since one that went on alone would have the caches to itself.
pub fn time_in_turns<T: Copy>(
  timers: T,
  timer_count: Size,
  time_per_case: Duration,
  fire_times: fn(Approach, T) -> List<u64>,
) -> Rounds {
  inputs = timing.inputs([timers])
  var budgets = Approach.all.map(_ => Budget { time: time_per_case })
  options = timing.Options {
    time_per_case: max(time_per_case, max_rounds * min_turn),
    rounds: max_rounds,
  }

  report = timing.run(options, (edit bench) => {
    if budgets.any(budget => budget.is_spent()) { return }
    for approach in Approach.all {
      budgets[Int(approach)].run_round(() => bench.time(approach.name, inputs, batch => {
        times = fire_times(approach, batch)
        if times.size != timer_count { panic("a timed pass covers every timer") }
        times
      }))
    }
  })

  Rounds {
    rounding: report.get(Approach.rounding.name) else panic("rounding was timed"),
    tree: report.get(Approach.tree.name) else panic("the tree was timed"),
  }
}

// The time that one approach is due, and how much of it has been used.
type Budget { time: Duration, used_ns: Int = 0, is_warm: Bool = false, rounds: Int = 0 }

fn Budget.is_spent(self) -> Bool { @used_ns / 1000 >= @time.micros() and @rounds >= min_rounds }

// Runs a round and counts its time. The first is a warm-up, which doesn't count.
fn Budget.run_round(edit self, round: fn()) {
  // This is extra/timing's own clock, so a budget counts all the time that extra/timing does.
  start = FineClock.nanos()
  round()
  if @is_warm {
    @used_ns += FineClock.nanos() - start
    @rounds += 1
  }

  @is_warm = true
}
