// The slack-bench command. It reads the options, measures each load and prints the report.
import cli
import cores
import io
import time { NanoDuration }
import ./bench
import ./loads { Load, Shape, TimerCount }
import ./report

// Compares two ways to make nearby timers fire together: rounding each expiry to a coarse
// boundary, and merging overlapping windows in a tree. Write a time as 50us, 1.5ms or 10s.
// The span and the slacks can be as fine as 1ns, and --time as fine as 1us.
data Options {
  load: List<Load>,                                 // run only this load
  timers: TimerCount = 100_000,                     // how many timers each load has
  span: NanoDuration = NanoDuration.of(10s),        // the time that the deadlines are spread over
  min_slack: NanoDuration = NanoDuration.of(50us),  // the least slack that a timer has
  max_slack: NanoDuration = NanoDuration.of(1ms),   // the most slack that a timer has
  seed: u64 = 1,                                    // the same seed gives the same timers
  time: Duration = 500ms,                           // how long to time each approach on each load
  no_timing: Bool,                                  // only count the wakeups
}
  where span.ns > 0, "--span must be above 0",
    min_slack.ns >= 0, "--min-slack can't be negative",
    min_slack.ns <= max_slack.ns, "--min-slack is above --max-slack",
    time > 0s, "--time must be above 0"

Options is cli.Cli {
  load as "--load",
  span as "--span TIME",
  min_slack as "--min-slack TIME",
  max_slack as "--max-slack TIME"
}

fn Options.shape(self) -> Shape {
  Shape {
    timers: @timers,
    span: @span.ns,
    min_slack: @min_slack.ns,
    max_slack: @max_slack.ns,
    seed: @seed,
  }
}

fn Options.includes(self, load: Load) -> Bool { @load.is_empty() or @load.has(load) }

fn Options.time_per_case(self) -> Duration? {
  if @no_timing { none } else { @time }
}

fn main() -> u8 {
  cores.use_huge_pages()
  options = cli.read<Options>("slack-bench") catch e { return cli.report(e) }
  shape = options.shape()
  chosen = Load.all.filter(load => options.includes(load))
  measurements = bench.measure(chosen, shape, options.time_per_case())
  io.write_stdout(report.text(shape, measurements)) catch e {
    return io.report(1, "slack-bench: the report was lost: {e}")
  }

  0
}
