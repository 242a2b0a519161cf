import random
import ./helpers { Event, crowded_events, narrowed, random_events, trace_from, trace_of }
import ./layout { Wide }
import ./loads { Load, Shape }
import ./trace { Trace }

// Tries both layouts, if the timers fit the narrow one.
fn fire_times(trace: Trace) -> List<u64?> {
  due = due_times(Wide {}, trace.timers, trace.cancels)
  if narrowed(trace.timers) is some((narrow, packed)) {
    expect due_times(narrow, packed, trace.cancels) == due
  }

  trace.fire_times(due)
}

fn replayed(lines: [Str]) -> List<u64?> { fire_times(trace_of(lines.join("\n"))) }

// A replay with no tree, by the rules that README.md gives for traces. It keeps the waiting groups,
// and fires each as time passes it.
type Model { waiting: List<Waiting> = [], fired: List<u64?> = [], latest: Map<Int, Size> = Map() }
data Waiting { start: u64, end: u64, timers: List<Size> }

fn Model.fire_before(edit self, time: i128) {
  for group in @waiting {
    if group.end >= time { continue }
    for timer in group.timers { @fired[timer] = group.end }
  }

  @waiting.retain(group => group.end >= time)
}

// A late timer is taken as it's given, since every group that it could join too early has fired.
fn Model.set(edit self, now: u64, name: Int, timer: Timer) {
  @cancel(now, name)
  if timer.deadline + timer.slack < now { return }  // It's missed, so it joins no group.
  at = @waiting.partition_point(group => group.end < timer.deadline)
  if at == @waiting.size or @waiting[at].start > timer.latest() {
    @waiting.insert(at, Waiting { start: timer.deadline, end: timer.latest(), timers: [] })
  }

  edit group = @waiting[at]
  group.start = max(group.start, timer.deadline)
  group.end = min(group.end, timer.latest())
  group.timers.push(@fired.size)
  @latest[name] = @fired.size
  @fired.push(none)
}

fn Model.cancel(edit self, now: u64, name: Int) {
  @fire_before(now)
  canceled = @latest.get(name) else return
  at = @waiting.find_where(group => group.timers.has(canceled)) else return
  @waiting[at].timers.retain(timer => timer != canceled)
  if @waiting[at].timers.is_empty() { _ = @waiting.remove(at) }
}

fn model(events: [Event]) -> List<u64?> {
  var model = Model {}
  for event in events {
    match event {
      :set(at, name, timer) => model.set(at, name, timer)
      :cancel(at, name) => model.cancel(at, name)
    }
  }

  model.fire_before(i128(u64.max_value()) + 1)
  model.fired
}

test "a cancel is in time until its group has fired" {
  expect replayed(["0 set a 10 10", "20 cancel a"]) == [none]
  expect replayed(["0 set a 10 10", "21 cancel a"]) == [20]
  expect replayed(["0 set a 10 10", "0 set b 12 3", "15 cancel a"]) == [none, 15]
  expect replayed(["0 set a 10 10", "0 set b 12 3", "16 cancel a"]) == [15, 15]
  expect replayed(["0 set a 0 0", "0 cancel a"]) == [none]
}

test "a timer can join a group at the very time that it's due" {
  expect replayed(["0 set a 10 10", "20 set b 20 5", "21 set c 21 4"]) == [20, 20, 25]
}

test "a group's window doesn't widen when a timer leaves it" {
  expect replayed(["0 set a 100 100", "0 set b 140 10", "1 cancel b", "2 set c 160 20"])
    == [150, none, 180]
}

test "nothing joins a group that's gone" {
  expect replayed(["0 set a 10 10", "1 cancel a", "1 set b 15 20"]) == [none, 35]
  expect replayed(["0 set a 10 10", "1 set a 15 20"]) == [none, 35]
  expect replayed(["0 set a 10 10", "0 set b 10 10", "1 set a 15 20"]) == [none, 20, 20]
}

test "a group at the end of the clock can be canceled" {
  last = u64.max_value()
  expect replayed(["0 set a {last} 0", "{last} set a {last} 0"]) == [none, last]

  // This window ends after the last deadline that the narrow layout can hold.
  expect replayed(["0 set a {last >> 4} 15", "1 set a {last >> 4} 1"]) == [none, (last >> 4) + 1]
}

test "with no cancels, a trace gets the times that a generated load does" {
  shape = Shape { timers: 3000, span: 300_000_000, min_slack: 0, max_slack: 100_000, seed: 1 }
  timers = loads.generate(Wide {}, each(Load.all), shape)
  expect due_times(Wide {}, timers, []) == coalescing.schedule(Wide {}, timers).fire_times
}

test "matches the model on crowded traces" (seed: u64, steps: u8, bits: u8) {
  events = random_events(
    seed,
    steps,
    pace: bits % 4,
    reach: 30,
    max_slack: bits / 4 % 16,
    late_percent: each(0, 40),
  )
  expect fire_times(trace_from(events)) == model(events)
}

test "matches the model when names are set again" (picks: List<(u8, u8, u8, u8)>) {
  events = crowded_events(picks)
  expect fire_times(trace_from(events)) == model(events)
}

test "matches the model when the tree has several levels" {
  (max_slack, late_percent) = each((0, 0), (30, 0), (30, 40))
  events =
    random_events(each(1, 2, 3), 2000, pace: each(0, 10), reach: 20_000, max_slack, late_percent)
  expect fire_times(trace_from(events)) == model(events)
}

test "matches the model when whole branches are emptied and filled again" (seed: u64) {
  var rng = random.new(seed), events = List<Event>(), deadlines = List<u64>()
  for _ in 0..3 {
    for _ in 0..400 {
      timer = Timer { deadline: u64(rng.below(9000)), slack: u64(rng.below(8)) }
      events.push(:set(0, deadlines.size, timer))
      deadlines.push(timer.deadline)
    }

    (from, to) = (rng.below(3000), rng.between(5000, 12_000))
    for name, deadline in deadlines {
      if from <= deadline <= to { events.push(:cancel(0, name)) }
    }
  }

  expect fire_times(trace_from(events)) == model(events)
}
