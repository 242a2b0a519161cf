import random
import ./layout { Narrow }
import ./timer { Timer }
import ./trace { Trace }
import ./trace_reader { TraceReader }

// The narrowest layout for these timers, and the timers in it.
pub fn narrowed(timers: [Timer]) -> (Narrow, List<u64>)? {
  max_deadline = timers.map(timer => timer.deadline).max() else 0
  max_slack = timers.map(timer => timer.slack).max() else 0
  narrow = try Narrow.fitting(timers.size, max_deadline, max_slack)
  (narrow, timers.map(timer => narrow.pack(timer)))
}

// A line of a trace. A cancel has its timer's number in place of a name, and a missed set has no
// number.
pub type Event = set(at: u64, timer: Timer) | cancel(at: u64, timer: Size)

// Events for timers that are due within `reach` of when they're set, or else are late, and may be
// missed. At each step, time moves on by up to `pace`, and then one timer is set or else a recent
// one is canceled.
pub fn random_events(
  seed: u64,
  steps: Size,
  pace: Int,
  reach: Int,
  max_slack: Int,
  late_percent: Int,
) -> List<Event> {
  var rng = random.new(seed), events = List<Event>(), now: u64 = 0, sets = 0
  (cancel_percent, recent) = (rng.between(0, 70), 1 << rng.below(12))
  for _ in 0..steps {
    now += u64(rng.between(0, pace))
    if sets > 0 and rng.below(100) < cancel_percent {
      events.push(:cancel(now, sets - 1 - rng.below(min(recent, sets))))
    } else {
      slack = rng.between(0, max_slack)
      is_late = rng.below(100) < late_percent
      due_in = if is_late {
        -rng.between(0, min(slack + 2, Int(now)))
      } else {
        rng.between(0, reach)
      }

      events.push(:set(now, Timer { deadline: u64(Int(now) + due_in), slack: u64(slack) }))
      if due_in + slack >= 0 { sets += 1 }
    }
  }

  events
}

pub fn trace_from(events: [Event]) -> Trace {
  var trace = Trace.new()
  for event in events {
    match event {
      :set(at, timer) => {
        trace.advance(at)
        _ = trace.set("t", timer)
      }
      :cancel(at, timer) => {
        trace.advance(at)
        trace.cancel(timer)
      }
    }
  }

  trace
}

pub fn trace_of(text: [u8]) -> Trace {
  var reader = TraceReader.new()
  for line in text.split('\n') { reader.add_line(line) }
  reader.finish()
}
