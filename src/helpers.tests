import random
import ./layout { Narrow }
import ./timer { Timer }
import ./trace { Trace }
import ./trace_reader { TraceReader }

// The narrowest layout for these timers, and the timers in it.
pub fn narrowed(timers: [Timer]) -> (Narrow, List<u64>)? {
  max_deadline = timers.map(timer => timer.deadline).max() else 0
  max_slack = timers.map(timer => timer.slack).max() else 0
  narrow = try Narrow.fitting(timers.size, max_deadline, max_slack)
  (narrow, timers.map(timer => narrow.pack(timer)))
}

// A line of a drawn trace. A name is a number, which is written after an n.
pub type Event = set(at: u64, name: Int, timer: Timer) | cancel(at: u64, name: Int)

pub fn Event.is_set(self) -> Bool { self is :set(_, _, _) }
pub fn Event.is_late(self) -> Bool { self is :set(at, _, timer) and timer.deadline < at }

pub fn Event.is_missed(self) -> Bool {
  self is :set(at, _, timer) and timer.deadline + timer.slack < at
}

// Events for timers that are due within `reach` of when they're set, or else are late, and may be
// missed. At each step, time moves on by up to `pace`, and then one timer is set or else a recent
// one is canceled. A timer is named by its number, so no set cancels one.
pub fn random_events(
  seed: u64,
  steps: Size,
  pace: Int,
  reach: Int,
  max_slack: Int,
  late_percent: Int,
) -> List<Event> {
  var rng = random.new(seed), events = List<Event>(), now: u64 = 0, sets = 0
  (cancel_percent, recent) = (rng.between(0, 70), 1 << rng.below(12))
  for _ in 0..steps {
    now += u64(rng.between(0, pace))
    if sets > 0 and rng.below(100) < cancel_percent {
      events.push(:cancel(now, sets - 1 - rng.below(min(recent, sets))))
    } else {
      slack = rng.between(0, max_slack)
      is_late = rng.below(100) < late_percent
      due_in = if is_late {
        -rng.between(0, min(slack + 2, Int(now)))
      } else {
        rng.between(0, reach)
      }

      events.push(:set(now, sets, Timer { deadline: u64(Int(now) + due_in), slack: u64(slack) }))
      if due_in + slack >= 0 { sets += 1 }
    }
  }

  events
}

// Crowded events for a few names. A timer's window may be ahead of its set, around it or behind it.
pub fn crowded_events(picks: [(u8, u8, u8, u8)]) -> List<Event> {
  var events = List<Event>(), at: u64 = 20
  for (wait, pick, due, slack) in picks {
    at += wait % 4
    timer = Timer { deadline: at - 20 + due % 40, slack: slack % 12 }
    events.push(if pick % 4 == 3 { :cancel(at, pick % 5) } else { :set(at, pick % 5, timer) })
  }

  events
}

// The events with a cancel of its name in place of each missed set.
pub fn canceling_missed(events: [Event]) -> List<Event> {
  events.map(event => if event is :set(at, name, _) and event.is_missed() {
    Event.cancel(at, name)
  } else {
    event
  })
}

pub fn trace_from(events: [Event]) -> Trace {
  lines = events.map(event => match event {
    :set(at, name, timer) => "{at} set n{name} {timer.deadline} {timer.slack}"
    :cancel(at, name) => "{at} cancel n{name}"
  })

  trace_of(lines.join("\n"))
}

pub fn trace_of(text: [u8]) -> Trace {
  var reader = TraceReader.new()
  for line in text.split('\n') { reader.add_line(line) }
  reader.finish()
}
