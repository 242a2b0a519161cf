// The slack-bench command. It reads the options, measures each load or a trace, and prints the
// report.
import cli
import cores
import io
import system
import time { NanoDuration }
import ./fires { Fires }
import ./load_bench
import ./loads { Load, Shape, TimerCount }
import ./report
import ./trace { Trace }
import ./trace_bench
import ./trace_reader { BadLine, TraceReader }

// Compares two ways to make nearby timers fire together: rounding each expiry to a coarse
// boundary, and merging overlapping windows in a tree. Write a time as 50us, 1.5ms or 10s.
// The span and the slacks can be as fine as 1ns, and --time as fine as 1us.
// Generated timers are set in random order. Of the wakeups, order changes only the tree's:
// in order of deadline, with no cancels, they equal fewest.
// Each line of a trace is "AT set NAME DEADLINE SLACK" or "AT cancel NAME", in nanoseconds.
data Options {
  load: List<Load>,          // run only this load
  timers: TimerCount?,       // how many timers each load has (100000 by default)
  span: NanoDuration?,       // the time that the deadlines are spread over (10s by default)
  min_slack: NanoDuration?,  // the least slack that a timer has (50µs by default)
  max_slack: NanoDuration?,  // the most slack that a timer has (1ms by default)
  seed: u64?,                // the same seed gives the same timers (1 by default)
  // stop timing a load once either approach has had this long, so the faster may get much less
  time: Duration = 500ms,
  no_timing: Bool,         // only count the wakeups
  trace: cli.FileOrDash?,  // replay this trace in place of the loads
  fires: Bool,             // list the trace's fire times in place of the report
}
  where trace is none or load.is_empty(), "--load can't be used with --trace",
    trace is none or timers is none, "--timers can't be used with --trace",
    trace is none or span is none, "--span can't be used with --trace",
    trace is none or min_slack is none, "--min-slack can't be used with --trace",
    trace is none or max_slack is none, "--max-slack can't be used with --trace",
    trace is none or seed is none, "--seed can't be used with --trace",
    trace is not none or not fires, "--fires needs --trace",
    span_ns(span) > 0, "--span must be above 0",
    min_slack_ns(min_slack) >= 0, "--min-slack can't be negative",
    time > 0s, "--time must be above 0"

Options is cli.Cli {
  load as "--load",
  span as "--span TIME",
  min_slack as "--min-slack TIME",
  max_slack as "--max-slack TIME",
  trace as "--trace FILE"
}

// The shape's defaults aren't on its options, because --trace has to know which ones were given.
fn span_ns(given: NanoDuration?) -> Int { (given else NanoDuration.of(10s)).ns }
fn min_slack_ns(given: NanoDuration?) -> Int { (given else NanoDuration.of(50us)).ns }
fn max_slack_ns(given: NanoDuration?) -> Int { (given else NanoDuration.of(1ms)).ns }

// The slacks are compared here, since the message of a `where` can't show them.
fn Options.shape(self) -> Shape {
  (min_slack, max_slack) = (min_slack_ns(@min_slack), max_slack_ns(@max_slack))
  if min_slack > max_slack {
    (least, most) = (slack_text(min_slack, @min_slack), slack_text(max_slack, @max_slack))
    fail cli.invalid("slack-bench", "--min-slack ({least}) is above --max-slack ({most})")
  }

  Shape {
    timers: @timers else 100_000,
    span: span_ns(@span),
    min_slack,
    max_slack,
    seed: @seed else 1,
  }
}

fn slack_text(ns: Int, given: NanoDuration?) -> LogLine {
  system.unquoted_line("{NanoDuration { ns }}{if given is none { " by default" } else { "" }}")
}

fn Options.includes(self, load: Load) -> Bool { @load.is_empty() or @load.has(load) }

fn Options.time_per_case(self) -> Duration? {
  if @no_timing { none } else { @time }
}

fn main() -> u8 {
  cores.use_huge_pages()
  options = cli.read<Options>("slack-bench", prints_help: false) catch e {
    return if e.reason is :help { print_help(e.help) } else { cli.report(with_real_reason(e)) }
  }

  if options.trace is some(file) { return run_trace(file.path(), options) }

  shape = options.shape() catch e { return cli.report(e) }
  chosen = Load.all.filter(load => options.includes(load))
  measurements = load_bench.measure(chosen, shape, options.time_per_case())
  io.write_stdout(report.text(shape, measurements)) catch e { return report_lost(e) }
  0
}

// std/cli describes - in the same words for every FileOrDash, but a trace is only read.
fn print_help(lines: [LogLine]) -> u8 {
  for line in lines {
    Console.print(line.replace("standard input or output", "standard input"))
  }

  0
}

// std/cli refuses a --time that's negative or has a fraction of a microsecond, but says that it
// isn't a length of time.
fn with_real_reason(take e: cli.Error) -> cli.Error {
  (:bad_duration, some(position)) = (e.reason, e.position) else return e
  length = time.parse_duration(Env.args()[position].trim_prefix("--time=")) else return e
  if length < 0s { return cli.invalid("slack-bench", "--time must be above 0") }
  cli.invalid("slack-bench", "--time has to be whole microseconds")
}

// With no path, it reads standard input.
fn run_trace(path: Path?, options: Options) -> u8 {
  trace = read_trace(path) catch e {
    return match e {
      BadLine(bad) => io.report(2, "slack-bench: line {bad.number}: {bad.problem.message}")
      io.Error(reason) => io.report(2, "slack-bench: the trace can't be read: {reason}")
    }
  }

  if trace.set_count() == 0 { return io.report(2, "slack-bench: the trace has no set") }

  print_trace(trace, options) catch e { return report_lost(e) }
  0
}

fn print_trace(trace: Trace, options: Options) {
  if options.fires {
    report.list_fires(trace, Fires.of(trace), piece => io.write_stdout(piece))
  } else {
    io.write_stdout(report.trace_text(trace, trace_bench.measure(trace, options.time_per_case())))
  }
}

fn read_trace(path: Path?) -> Trace {
  var reader = TraceReader.new()
  io.reader_or_stdin(path).each_line(line => reader.add_line(line))
  reader.finish()
}

fn report_lost(e: io.Error) -> u8 { io.report(1, "slack-bench: the report was lost: {e}") }
