// Reads and checks the command line.
import cli
import system
import time { NanoDuration }
import ./loads { Load, Shape, TimerCount }

// What a command line asks for. With no `time_per_case`, nothing is timed.
pub data Command { job: Job, time_per_case: Duration? }

// A trace with no path is on standard input.
pub type Job =
  | measure_loads(chosen: List<Load>, shape: Shape)
  | measure_trace(path: Path?)
  | list_fires(path: Path?)

// Compares two ways to make nearby timers fire together: rounding each expiry to a coarse
// boundary, and merging overlapping windows in a tree. Write a time as 50us, 1.5ms or 10s.
// The span and the slacks can be as fine as 1ns, and --time as fine as 1us.
// Generated timers are set in random order. Of the wakeups, order changes only the tree's:
// in order of deadline, with no cancels, they equal fewest.
// Each line of a trace is "AT set NAME DEADLINE SLACK" or "AT cancel NAME", in nanoseconds.
data Options {
  load: List<Load>,          // run only this load
  timers: TimerCount?,       // how many timers each load has (100000 by default)
  span: NanoDuration?,       // the time that the deadlines are spread over (10s by default)
  min_slack: NanoDuration?,  // the least slack that a timer has (50µs by default)
  max_slack: NanoDuration?,  // the most slack that a timer has (1ms by default)
  seed: u64?,                // the same seed gives the same timers (1 by default)
  // stop timing a load once either approach has had this long, so the faster may get much less
  time: Duration = 500ms,
  no_timing: Bool,         // only count the wakeups
  trace: cli.FileOrDash?,  // replay this trace in place of the loads
  fires: Bool,             // list the trace's fire times in place of the report
}

Options is cli.Cli {
  load as "--load",
  span as "--span TIME",
  min_slack as "--min-slack TIME",
  max_slack as "--max-slack TIME",
  trace as "--trace FILE"
}

// These defaults aren't on their options, because --trace has to know which ones were given.
const default_shape = Shape {
  timers: 100_000,
  span: NanoDuration.of(10s).ns,
  min_slack: NanoDuration.of(50us).ns,
  max_slack: NanoDuration.of(1ms).ns,
  seed: 1,
}

// Fails for a wrong command line, or one that asks for the help. Pass either to `explain`.
pub fn read() -> Command {
  options = cli.read<Options>("slack-bench", prints_help: false) catch e {
    fail with_real_reason(e)
  }

  if options.mistake() is some(message) { fail refusal(message) }
  Command { job: options.job(), time_per_case: if options.no_timing { none } else { options.time } }
}

const time_too_short: LogLine = "--time must be above 0"

// The first rule that the options break. std/cli has only checked that each value fits its type.
fn Options.mistake(self) -> LogLine? {
  if @trace is not none and @first_for_loads() is some(option) {
    return "{option} can't be used with --trace"
  }

  if @fires and @trace is none { return "--fires needs --trace" }
  if @span_ns() <= 0 { return "--span must be above 0" }
  if @min_slack_ns() < 0 { return "--min-slack can't be negative" }
  if @time <= 0s { return time_too_short }
  if @min_slack_ns() > @max_slack_ns() {
    least = slack_text(@min_slack_ns(), is_default: @min_slack is none)
    most = slack_text(@max_slack_ns(), is_default: @max_slack is none)
    return "--min-slack ({least}) is above --max-slack ({most})"
  }

  none
}

// The first of the given options that only shapes generated loads.
fn Options.first_for_loads(self) -> LogLine? {
  if not @load.is_empty() { return "--load" }
  if @timers is not none { return "--timers" }
  if @span is not none { return "--span" }
  if @min_slack is not none { return "--min-slack" }
  if @max_slack is not none { return "--max-slack" }
  if @seed is not none { return "--seed" }
  none
}

fn slack_text(ns: Int, is_default: Bool) -> LogLine {
  system.unquoted_line("{NanoDuration { ns }}{if is_default { " by default" } else { "" }}")
}

fn refusal(message: LogLine) -> cli.Error { cli.invalid("slack-bench", message) }

fn Options.job(self) -> Job {
  if @trace is some(file) {
    return if @fires { :list_fires(file.path()) } else { :measure_trace(file.path()) }
  }

  shape = Shape {
    timers: @timers else default_shape.timers,
    span: @span_ns(),
    min_slack: @min_slack_ns(),
    max_slack: @max_slack_ns(),
    seed: @seed else default_shape.seed,
  }

  :measure_loads(Load.all.filter(load => @load.is_empty() or @load.has(load)), shape)
}

fn Options.span_ns(self) -> Int { @span?.ns else default_shape.span }
fn Options.min_slack_ns(self) -> Int { @min_slack?.ns else default_shape.min_slack }
fn Options.max_slack_ns(self) -> Int { @max_slack?.ns else default_shape.max_slack }

// std/cli refuses a --time that's negative or has a fraction of a microsecond, but says that it
// isn't a length of time.
fn with_real_reason(take e: cli.Error) -> cli.Error {
  (:bad_duration, some(position)) = (e.reason, e.position) else return e
  length = time.parse_duration(Env.args()[position].trim_prefix("--time=")) else return e
  refusal(if length < 0s { time_too_short } else { "--time has to be whole microseconds" })
}

// Prints the help, or what's wrong with the command line, and returns the exit code.
pub fn explain(e: cli.Error) -> u8 {
  if e.reason is not :help { return cli.report(e) }

  // std/cli describes - in the same words for every FileOrDash, but a trace is only read.
  for line in e.help {
    Console.print(line.replace("standard input or output", "standard input"))
  }

  0
}
