import ./helpers { canceling_missed, crowded_events, trace_from, trace_of }
import ./loads { Load }
import ./measurement { Timings }
import ./wakeups { Counts }

fn measured(
  load: Load,
  rounding_ns: List<F64>,
  tree_ns: List<F64>,
  timer_bytes: Size = 8,
) -> Measurement {
  Measurement {
    name: load.name,
    counts: Counts { unmerged: 2000, rounding: 1500, fewest: 1000 },
    tree_wakeups: 1200,
    timings: Timings {
      rounds: Rounds {
        rounding: timing.Case { name: "rounding", samples_ns: rounding_ns },
        tree: timing.Case { name: "tree", samples_ns: tree_ns },
      },
      timer_bytes,
    },
  }
}

test "each figure is in its own column, and times are for one timer" {
  shape = Shape { timers: 2000, span: 1_500_000, min_slack: 500, max_slack: 50_000, seed: 9 }
  steady = List.filled(9, 3000.0)
  uneven = List.filled(3, 54_000.0) + List.filled(3, 60_000.0) + List.filled(3, 66_000.0)
  expected = """
    2,000 timers over 1.5ms, with 500ns to 50µs of slack, set in random order (seed 9)

    Wakeups
    load     unmerged  rounding   tree  fewest  rounding/tree
    bursty      2,000     1,500  1,200   1,000           1.25
    uniform     2,000     1,500  1,200   1,000           1.25

    Nanoseconds per timer (8-byte timers)
    load     rounding  spread   tree  spread  rounding is
    bursty       1.50    0.0%  30.00   20.0%  20.00x faster
    uniform     30.00   20.0%   1.50    0.0%  20.00x slower

    """
  expect text(shape, [measured(:bursty, steady, uneven), measured(:uniform, uneven, steady)])
    == expected
}

test "a trace's times are for one set that isn't missed, however many cancels it has" {
  trace = trace_of("0 set a 9 9\n0 set a 9 9\n0 cancel a{each("", "\n5 set b 1 1")}")
  row = Measurement { ..measured(:loose, List.filled(9, 3.0), List.filled(9, 60.0)), name: "trace" }
  expect trace_text(trace, row).lines().last()
    == "trace      1.50    0.0%  30.00    0.0%  20.00x faster"
}

test "a trace's heading counts its late sets, even those that were set again" {
  trace = trace_of("5 set a 4 9\n".repeat(1003) + "5 set a 5 9\n".repeat(197))
  expect trace_text(trace, measured(:loose, [3.0], [60.0])).lines()[0]
    == "1,200 timers from the trace, 1,003 set late"
}

test "every count in a trace's heading has commas" {
  trace = trace_of("5 set a 1 1\n".repeat(1001) + "5 cancel b\n".repeat(1002))
  expect trace_heading(trace)
    == "1,001 timers from the trace, 1,001 set late, 1,001 missed, 1,002 unmatched cancels"
}

// The cells of a load's row of timings, from how long one timer took in each round.
fn timing_row(rounding_ns: List<F64>, tree_ns: List<F64>) -> List<Text> {
  table_text = timing_table([measured(:loose, rounding_ns, tree_ns)], 1)
  table_text.lines()[1]
    .split_text("  ")
    .filter(cell => not cell.is_blank())
    .map(cell => "{cell.trim()}")
}

test "the ratio is the larger timing over the smaller, however uneven the rounds were" {
  // Round by round, rounding is 20, 20, 20, 40, 100, 80 and 20 times as fast.
  rounding: List<F64> = [1.0, 1.0, 0.5, 0.5, 0.25, 0.25, 0.5]
  tree: List<F64> = [20.0, 20.0, 10.0, 20.0, 25.0, 20.0, 10.0]
  expect timing_row(rounding, tree) is [_, "0.50", _, "20.00", _, "40.00x faster"]
  expect timing_row(tree, rounding) is [_, "20.00", _, "0.50", _, "40.00x slower"]
}

test "a row only says faster if rounding's timing is the smaller" {
  // Rounding wins five of these seven rounds, and yet its median is the larger.
  rounding: List<F64> = [1.0, 2.0, 3.0, 8.0, 9.0, 10.0, 11.0]
  tree: List<F64> = [2.0, 3.0, 4.0, 4.0, 4.0, 20.0, 22.0]
  expect timing_row(rounding, tree) is [_, "8.00", _, "4.00", _, "not clear (2.00x slower)"]
}

test "with equal timings, rounding is neither faster nor slower" {
  steady = List.filled(6, 3.0)
  expect timing_row(steady, steady) is [_, "3.00", _, "3.00", _, "not clear (1.00x)"]
}

test "a row isn't clear if its rounds and its timings disagree" {
  // Rounding is twice as fast in 20 of the 21 rounds, and the other round holds both medians.
  rounding = List.filled(10, 1.0) + [8.0] + List.filled(10, 10.0)
  tree = List.filled(10, 2.0) + [4.0] + List.filled(10, 20.0)
  expect timing_row(rounding, tree) is [_, "8.00", _, "4.00", _, "not clear (2.00x slower)"]
  expect timing_row(tree, rounding) is [_, "4.00", _, "8.00", _, "not clear (2.00x faster)"]
}

test "a row says so if its rounds are too uneven or too short to tell" {
  steady = List.filled(6, 20.0)
  expect timing_row(List.filled(5, 0.5) + [30.0], steady)
    is [_, "0.50", _, "20.00", _, "not clear (40.00x faster)"]
  expect timing_row(List.filled(6, 0.0), steady) is [.., "too short to tell"]
  expect timing_row(steady, List.filled(6, 0.0)) is [.., "too short to tell"]
}

test "the ratio is taken before the timings are rounded" {
  expect timing_row(List.filled(6, 0.474), List.filled(6, 23.214))
    is [_, "0.47", _, "23.21", _, "48.97x faster"]
}

// What rounding and the tree took in each round.
type RoundTimes = List<(Nanoseconds, Nanoseconds)> where it.size > 0
type Nanoseconds = u32 where it > 0

fn median(samples: [F64]) -> F64 {
  in_order = samples.sorted_by(sample => sample)
  (in_order[(samples.size - 1) / 2] + in_order[samples.size / 2]) / 2.0
}

test "a row's ratio always agrees with its two timings" (rounds: RoundTimes) {
  (rounding_ns, tree_ns) = (rounds.map(round => F64(round.0)), rounds.map(round => F64(round.1)))
  [_, rounding_cell, _, tree_cell, _, verdict] =
    timing_row(rounding_ns, tree_ns) else panic("a row has six cells")

  // These are whole or half nanoseconds, so printing them loses nothing.
  rounding = rounding_cell.to_float() else panic("a timing is a number")
  tree = tree_cell.to_float() else panic("a timing is a number")
  expect rounding == median(rounding_ns) and tree == median(tree_ns)

  ratio = verdict.trim_prefix("not clear (").trim_suffix(")")
  expect ratio.starts_with("{(max(rounding, tree) / min(rounding, tree)).to_fixed(2)}x")
  expect ratio.ends_with("faster") == (rounding < tree)
  expect ratio.ends_with("slower") == (rounding > tree)
}

// What --fires lists, without its heading.
fn listed(trace: Trace) -> List<Text> {
  var output = List<u8>()
  list_fires(trace, Fires.of(trace), piece => output.extend(piece))
  output.utf8_lossy().lines()[1..].map(line => "{line}")
}

test "a missed set is listed in its place, among the lines that a cancel of its name would leave" (
  picks: List<(u8, u8, u8, u8)>,
) {
  events = crowded_events(picks)
  var expected = listed(trace_from(canceling_missed(events)))
  for at, event in events.filter(event => event.is_set()) {
    if event is :set(_, name, timer) and event.is_missed() {
      expected.insert(at, "n{name} {timer.deadline} {timer.slack} missed missed")
    }
  }

  expect listed(trace_from(events)) == expected
}

test "a trace's heading has each count that isn't 0, in order" (picks: List<(u8, u8, u8, u8)>) {
  events = crowded_events(picks)
  sets = events.count(event => event.is_set())
  var unmatched = 0
  for at, event in events {
    :cancel(_, name) = event else continue
    was_set = events[..at].any(earlier => earlier is :set(_, other, _) and other == name)
    if not was_set { unmatched += 1 }
  }

  counts = [
    (events.count(event => event.is_late()), "set late"),
    (events.count(event => event.is_missed()), "missed"),
    (unmatched, if unmatched == 1 { "unmatched cancel" } else { "unmatched cancels" }),
  ]
  var expected = "{sets} timer{if sets == 1 { "" } else { "s" }} from the trace"
  for (count, words) in counts {
    if count > 0 { expected.add(", {count} {words}") }
  }

  expect trace_text(trace_from(events), measured(:loose, [3.0], [60.0])).lines()[0] == expected
}

test "a load's heading names its order and its seed" (shape: Shape) {
  expect text(shape, [measured(:loose, [3.0], [60.0])])
    .lines()[0]
    .ends_with(", set in random order (seed {shape.seed})")
}

test "the timings' title has the size of timer that was timed" (shape: Shape) {
  timer_bytes = each(8, 16)
  row = measured(:loose, [3.0], [60.0], timer_bytes)
  title = "Nanoseconds per timer ({timer_bytes}-byte timers)"
  expect text(shape, [row]).lines()[6] == title
  expect trace_text(trace_of("0 set a 1 1"), row).lines()[6] == title
}
