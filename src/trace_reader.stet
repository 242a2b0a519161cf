// Reads a trace a line at a time, and works out which timer each name stands for.
import ./timer { Timer }
import ./trace { Trace }

pub table Problem | message: LogLine {
  unknown_event   | "the event has to be set or cancel"
  no_event        | "expected AT set NAME DEADLINE SLACK, or AT cancel NAME"
  set_fields      | "a set has five fields: AT set NAME DEADLINE SLACK"
  cancel_fields   | "a cancel has three fields: AT cancel NAME"
  bad_at          | "AT has to be decimal digits, up to 2^64 - 1"
  bad_deadline    | "DEADLINE has to be decimal digits, up to 2^64 - 1"
  bad_slack       | "SLACK has to be decimal digits, up to 2^64 - 1"
  out_of_order    | "AT is below the previous event's"
  window_too_late | "the window ends past 2^64 - 1"
}

// Lines are counted from 1.
pub data BadLine { number: Int, problem: Problem }

pub type TraceReader {
  trace: Trace = Trace.new(),
  latest_timers: Map<List<u8>, Size?> = Map(),  // by name, or none if its latest set was missed
  lines: Int = 0,
}

pub fn TraceReader.new() -> TraceReader { TraceReader {} }

// Takes the next line, without its line ending.
pub fn TraceReader.add_line(edit self, line: [u8]) {
  @lines += 1
  @add_event(fields_of(line)) catch problem { fail BadLine { number: @lines, problem } }
}

pub fn TraceReader.finish(take self) -> Trace { take @trace }

fn TraceReader.add_event(edit self, fields: [[u8]]) {
  if fields.is_empty() or fields[0].starts_with("#") { return }
  [at, event, ..] = fields else fail Problem.no_event
  if event == "set" {
    [_, _, name, deadline, slack] = fields else fail Problem.set_fields
    @advance(at)
    @set(name, parse_timer(deadline, slack))
  } else if event == "cancel" {
    [_, _, name] = fields else fail Problem.cancel_fields
    @advance(at)
    @cancel(name)
  } else {
    fail Problem.unknown_event
  }
}

fn TraceReader.advance(edit self, field: [u8]) {
  at = field.to_u64() else fail Problem.bad_at
  if at < @trace.now { fail Problem.out_of_order }
  @trace.advance(at)
}

fn TraceReader.set(edit self, name: [u8], timer: Timer) {
  edit latest = @latest_timers.get_or_insert(name, none)
  if latest is some(earlier) { @trace.cancel(earlier) }
  latest = @trace.set(name, timer)
}

fn TraceReader.cancel(edit self, name: [u8]) {
  match @latest_timers.get(name) {
    some(some(timer)) => @trace.cancel(timer)
    some(none) => {}  // A missed set stays missed.
    none => @trace.add_unmatched_cancel()
  }
}

fn parse_timer(deadline_field: [u8], slack_field: [u8]) -> Timer {
  deadline = deadline_field.to_u64() else fail Problem.bad_deadline
  slack = slack_field.to_u64() else fail Problem.bad_slack
  if slack > u64.max_value() - deadline { fail Problem.window_too_late }
  Timer { deadline, slack }
}

// `words` would also split at other white space, which a name may have in it.
const separators = ascii_set(" \t")

fn fields_of(line: [u8]) -> List<[u8]> {
  var fields = List<[u8]>(), start = line.skip(0, separators)
  while start < line.size {
    end = start + line[start..].find_in_or_end(separators)
    fields.push(line[start..end])
    start = line.skip(end, separators)
  }

  fields
}
