import tasks

// Offers a warm-up and 100 rounds, as extra/timing does, and counts the rounds after the warm-up.
fn rounds_run(time: Duration, warm_up: Duration, round: Duration) -> Int {
  var budget = Budget { time }, rounds = 0
  budget.run_round(() => { _ = tasks.sleep(warm_up) })
  for _ in 0..100 {
    if budget.is_spent() { break }
    budget.run_round(() => {
      _ = tasks.sleep(round)
      rounds += 1
    })
  }

  rounds
}

test "an approach gets all of its time, and no round after that" {
  expect rounds_run(500ms, 5ms, 5ms) == 100
  expect rounds_run(500ms, 50ms, 50ms) == 10
  expect rounds_run(500ms, 60ms, 60ms) == 9
}

test "the warm-up doesn't use up the time" { expect rounds_run(500ms, 10s, 50ms) == 10 }

test "a slow approach still gets six rounds" { expect rounds_run(500ms, 2s, 2s) == 6 }

// A clock that only moves when an approach works, and by `read_ns` each time that it's read.
shared type WorkClock { ns: Int = 0, read_ns: Int = 1, turns: List<Turn> = [] }

fn WorkClock.work(edit self, ns: Int) { @ns += ns }

WorkClock is FineClock {
  fn nanos(edit self) -> Int {
    @ns += @read_ns
    @ns
  }
}

// The timings, if every pass over the timers takes this long.
fn steady_timings(time: Duration, rounding_ns: Int, tree_ns: Int, read_ns: Int = 1) -> Rounds {
  with FineClock = WorkClock { read_ns } {
    time_in_turns([0], 1, time, (approach, _) => {
      FineClock.work(if approach is :rounding { rounding_ns } else { tree_ns })
      [0]
    })
  }
}

// How many rounds are behind each timing.
fn rounds_timed(time: Duration, rounding_ns: Int, tree_ns: Int) -> (Size, Size) {
  timings = steady_timings(time, rounding_ns, tree_ns)
  (timings.rounding.samples_ns.size, timings.tree.samples_ns.size)
}

test "rounding isn't timed on its own once the tree has had its time" {
  expect rounds_timed(500ms, 500_000, 23_000_000) == (22, 22)
}

test "timing ends for both when either has had its time and six rounds, or after a hundred" {
  expect rounds_timed(500ms, 23_000_000, 500_000) == (22, 22)
  expect rounds_timed(500ms, 500_000, 2_000_000_000) == (6, 6)
  expect rounds_timed(500ms, 3_600_000, 3_600_000) == (100, 100)
}

test "both stop together even if the time is only a few microseconds" {
  (rounding, tree) = rounds_timed(each(1..6) * 1us, 10, each(20, 50, 100, 170))
  expect rounding == tree and tree >= 6
}

test "a short time doesn't add the clock's cost to a small load's timing" {
  // These are what 100 timers and a reading of the clock cost on a real machine.
  timings = steady_timings(10us, rounding_ns: 70, tree_ns: 2900, read_ns: 35)
  expect timings.rounding.median().round() == 70.0
}

type PassNs = Int where 50 <= it <= 100_000
type ReadNs = Int where 1 <= it <= 200

test "a timing is within 1% of what a pass takes, however short the time" (
  rounding_ns: PassNs,
  tree_ns: PassNs,
  read_ns: ReadNs,
) {
  timings = steady_timings(each(1us, 30us, 1ms, 12ms), rounding_ns, tree_ns, read_ns)
  for (case, pass_ns) in [(timings.rounding, rounding_ns), (timings.tree, tree_ns)] {
    expect (case.median() / F64(pass_ns) - 1.0).abs() <= 0.01
  }
}

// An approach's passes over the timers, from when it took over until the other did.
data Turn { approach: Approach, pass_ms: Int, total_ms: Int = 0 }

// How long a pass takes in each of an approach's turns, starting with the warm-up. It repeats.
type PassTimes = List<PassMs> where it.size > 0
type PassMs = Int where 1 <= it <= 1000
type TimeMs = Int where 1 <= it <= 5000

fn WorkClock.make_pass(edit self, approach: Approach, times: PassTimes) {
  if @turns.last()?.approach != approach {
    @turns.push(Turn { approach, pass_ms: times[@turns.size / 2 % times.size] })
  }

  edit turn = @turns[@turns.size - 1]
  turn.total_ms += turn.pass_ms
  @ns += turn.pass_ms * 1_000_000
}

fn check_turns(time_ms: TimeMs, rounding_ms: PassTimes, tree_ms: PassTimes) {
  timers = [3, 1, 2]
  (timings, all_turns) = with FineClock = WorkClock {} {
    timed = time_in_turns(timers, timers.size, time_ms * 1ms, (approach, batch) => {
      expect batch == timers
      FineClock.make_pass(approach, if approach is :rounding { rounding_ms } else { tree_ms })
      [0, 0, 0]
    })

    (timed, FineClock.turns)
  }

  // Each timing has a sample from each of its turns after the warm-up, and no others.
  after_warm_up = all_turns[2..]
  rounding_turns = after_warm_up.filter(turn => turn.approach == :rounding)
  tree_turns = after_warm_up.filter(turn => turn.approach == :tree)
  expect rounding_turns.size == tree_turns.size
  for (case, turns) in [(timings.rounding, rounding_turns), (timings.tree, tree_turns)] {
    expect case.samples_ns.map(ns => (ns / 1e6).round()) == turns.map(turn => F64(turn.pass_ms))
  }

  expect tree_turns.size == rounds_due(time_ms, rounding_turns, tree_turns)
}

// The first round from the sixth on by which either has had its time, or else the hundredth.
fn rounds_due(time_ms: TimeMs, rounding_turns: [Turn], tree_turns: [Turn]) -> Int {
  for rounds in 6..100 {
    for turns in [rounding_turns, tree_turns] {
      if turns.first_items(rounds).sum(turn => turn.total_ms) >= time_ms { return rounds }
    }
  }

  100
}

test "the approaches take turns until either has had its time" (
  time_ms: TimeMs,
  rounding_ms: PassTimes,
  tree_ms: PassTimes,
) {
  check_turns(time_ms, rounding_ms, tree_ms)
}

test "the approaches take turns through uneven rounds and a slow warm-up" {
  check_turns(7, [1], [2])
  check_turns(500, [1, 1, 90], [20, 40])
  check_turns(500, [1], [1000] + List.filled(100, 50))
}
