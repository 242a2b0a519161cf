import random
import ./layout { Narrow }
import ./timer { Timer }
import ./trace { Trace }
import ./trace_reader { TraceReader }

// The narrowest layout for these timers, and the timers in it.
pub fn narrowed(timers: [Timer]) -> (Narrow, List<u64>)? {
  max_deadline = timers.map(timer => timer.deadline).max() else 0
  max_slack = timers.map(timer => timer.slack).max() else 0
  narrow = try Narrow.fitting(timers.size, max_deadline, max_slack)
  (narrow, timers.map(timer => narrow.pack(timer)))
}

// A trace of timers that are due within `reach` of when they're set. At each of its steps, time
// moves on by up to `pace`, and then one timer is set or else a recent one is canceled.
pub fn random_trace(seed: u64, steps: Size, pace: Int, reach: Int, max_slack: Int) -> Trace {
  var rng = random.new(seed), trace = Trace.new()
  (cancel_percent, recent) = (rng.between(0, 70), 1 << rng.below(12))
  for _ in 0..steps {
    trace.advance(trace.now + u64(rng.between(0, pace)))
    if trace.timers.size > 0 and rng.below(100) < cancel_percent {
      trace.cancel(trace.timers.size - 1 - rng.below(min(recent, trace.timers.size)))
    } else {
      deadline = trace.now + u64(rng.between(0, reach))
      trace.set("t", Timer { deadline, slack: u64(rng.between(0, max_slack)) })
    }
  }

  trace
}

pub fn trace_of(text: [u8]) -> Trace {
  var reader = TraceReader.new()
  for line in text.split('\n') { reader.add_line(line) }
  reader.finish()
}
