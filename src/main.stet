// The slack-bench command. It reads the options, measures each load or a trace, and prints the
// report.
import cores
import io
import ./fires { Fires }
import ./load_bench
import ./options { Command }
import ./report
import ./trace { Trace }
import ./trace_bench
import ./trace_reader { BadLine, TraceReader }

type TraceError = unreadable(io.Error) | bad_line(BadLine) | no_set

fn main() -> u8 {
  cores.use_huge_pages()
  command = options.read() catch e { return options.explain(e) }
  run(command) catch e {
    return match e {
      TraceError(error) => io.report(2, "slack-bench: {error.message()}")
      io.Error(reason) => io.report(1, "slack-bench: the report was lost: {reason}")
    }
  }

  0
}

fn run(command: Command) {
  match command.job {
    :measure_loads(chosen, shape) => {
      measurements = load_bench.measure(chosen, shape, command.time_per_case)
      io.write_stdout(report.text(shape, measurements))
    }
    :measure_trace(path) => {
      trace = read_trace(path)
      io.write_stdout(report.trace_text(trace, trace_bench.measure(trace, command.time_per_case)))
    }
    :list_fires(path) => {
      trace = read_trace(path)
      report.list_fires(trace, Fires.of(trace), piece => io.write_stdout(piece))
    }
  }
}

// With no path, it reads standard input.
fn read_trace(path: Path?) -> Trace {
  var reader = TraceReader.new()
  io.reader_or_stdin(path).each_line(line => reader.add_line(line)) catch e {
    match e {
      BadLine(bad) => fail TraceError.bad_line(bad)
      io.Error(reason) => fail TraceError.unreadable(reason)
    }
  }

  trace = reader.finish()
  if trace.set_count() == 0 { fail TraceError.no_set }
  trace
}

fn TraceError.message(self) -> LogLine {
  match self {
    :unreadable(reason) => "the trace can't be read: {reason}"
    :bad_line(bad) => "line {bad.number}: {bad.problem.message}"
    :no_set => "the trace has no set"
  }
}
