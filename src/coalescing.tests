import random
import ./helpers { narrowed }
import ./layout { Wide }
import ./loads { Load, Shape }

// Tries both layouts, if the timers fit the narrow one.
fn fire_times(timers: [Timer]) -> List<u64> {
  wide = schedule(Wide {}, timers)
  if narrowed(timers) is some((narrow, packed)) { expect schedule(narrow, packed) == wide }
  expect wide.wakeups == Set.of(wide.fire_times).size
  for i, timer in timers {
    expect timer.deadline <= wide.fire_times[i] <= timer.latest()
  }

  wide.fire_times
}

fn timer_for(start: u64, end: u64) -> Timer { Timer { deadline: start, slack: end - start } }

fn coalesce(windows: [(u64, u64)]) -> List<u64> {
  fire_times(windows.map(((start, end)) => timer_for(start, end)))
}

// The same policy with no tree: it keeps each group's members, and tries every group.
fn model(timers: [Timer]) -> List<u64> {
  var groups = List<List<Timer>>(), joined = List<Int>()
  for timer in timers {
    open = List
      .filled_by(groups.size, i => i)
      .filter(
        i => groups[i].all(
          member => member.deadline <= timer.latest() and timer.deadline <= member.latest()
        )
      )
    group = open.min_by(i => first_end(groups[i])) else groups.size
    if group == groups.size { groups.push([]) }
    groups[group].push(timer)
    joined.push(group)
  }

  joined.map(group => first_end(groups[group]))
}

fn first_end(members: [Timer]) -> u64 {
  members.map(member => member.latest()).min() else panic("a group isn't empty")
}

expect coalesce([]) == []

test "windows that overlap or touch fire together, and others don't" {
  expect coalesce([(10, 20), (15, 30)]) == [20, 20]
  expect coalesce([(15, 30), (10, 20)]) == [20, 20]
  expect coalesce([(10, 20), (20, 30)]) == [20, 20]
  expect coalesce([(20, 30), (10, 20)]) == [20, 20]
  expect coalesce([(10, 20), (21, 30)]) == [20, 30]
  expect coalesce([(7, 7), (7, 7)]) == [7, 7]
}

test "a chain of overlaps doesn't stretch a group past a member's window" {
  expect coalesce([(10, 20), (18, 30), (28, 40)]) == [20, 20, 40]
}

test "a timer that overlaps several groups joins the earliest" {
  expect coalesce([(30, 40), (10, 20), (0, 100)]) == [40, 20, 20]
}

test "windows at the ends of the clock" {
  last = u64.max_value()
  expect coalesce([(0, last), (last, last), (0, 0), (last - 1, last)]) == [last, last, 0, last]
}

test "windows that fill every bit of the narrow layout" {
  slack_bits = each(0, 1, 5, 32)
  (last, most) = (u64.max_value() >> slack_bits, (u64(1) << slack_bits) - 1)
  var timers =
    List.filled_by(80, i => Timer { deadline: last - u64(i * 7 % 80), slack: u64(i) & most })
  timers.insert(each(0, 80), Timer { deadline: last, slack: most })
  expect narrowed(timers) is not none
  expect fire_times(timers) == model(timers)
}

test "matches the model on any timers" (timers: List<Timer>) {
  expect fire_times(timers) == model(timers)
}

test "matches the model on crowded timers" (pairs: List<(u8, u8)>) {
  timers = pairs.map(((deadline, slack)) => Timer { deadline, slack: slack % 16 })
  expect fire_times(timers) == model(timers)
}

test "matches the model when the tree has several levels" {
  var rng = random.new(each(1, 2))
  max_slack = each(0, 10, 100)
  timers = List.filled_by(1500, _ => Timer {
    deadline: u64(rng.below(20_000)),
    slack: u64(rng.between(0, max_slack)),
  })

  expect fire_times(timers) == model(timers)
}

// The same policy with a sorted list for a tree, which is quick enough for whole loads.
fn list_model(timers: [Timer]) -> List<u64> {
  var windows = List<(u64, u64)>(), in_order = List<Int>(), joined = List<Int>()
  for timer in timers {
    at = in_order.partition_point(group => windows[group].1 < timer.deadline)
    if at == in_order.size or windows[in_order[at]].0 > timer.latest() {
      in_order.insert(at, windows.size)
      windows.push((timer.deadline, timer.latest()))
    }

    (start, end) = windows[in_order[at]]
    windows[in_order[at]] = (max(start, timer.deadline), min(end, timer.latest()))
    joined.push(in_order[at])
  }

  joined.map(group => windows[group].1)
}

test "matches the list model on the bench's own loads" {
  shape = Shape { timers: 20_000, span: 2_000_000_000, min_slack: 0, max_slack: 100_000, seed: 1 }
  timers = loads.generate(Wide {}, each(Load.all), shape)
  expect fire_times(timers) == list_model(timers)
}

test "matches the list model at any density, in any order" (seed: u64, count: u8, order: u8) {
  var rng = random.new(seed)
  (span, max_slack) = (1 << rng.between(4, 18), 1 << rng.below(10))
  var timers = List.filled_by(11 * Int(count), _ => Timer {
    deadline: u64(rng.below(span)),
    slack: u64(rng.below(max_slack)),
  })

  if order % 4 >= 2 { timers.sort_by(timer => timer.deadline) }
  if order % 4 == 3 { timers.reverse() }
  expect fire_times(timers) == list_model(timers)
}
