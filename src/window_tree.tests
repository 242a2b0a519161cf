import random
import ./layout { Wide }

const last_time = u64.max_value()

type Order = rising | falling | shuffled

fn WindowTree.place_for(self, time: u64) -> Place { @first_reaching(time, first_leaf) }

fn WindowTree.end_reaching(self, time: u64) -> u64? { @window_at(@place_for(time))?.latest() }

fn WindowTree.add(edit self, deadline: u64, slack: u64) -> ignorable Size {
  @insert(@place_for(deadline), Timer { deadline, slack })
}

fn numbers(count: Size, order: Order, seed: u64 = 1) -> List<u64> {
  var windows = List.filled_by(count, window => u64(window)), rng = random.new(seed)
  match order {
    :rising => {}
    :falling => windows.reverse()
    :shuffled => rng.shuffle(edit windows)
  }

  windows
}

// Window w is from 10w to 10w + 5.
fn tree_of(count: Size, order: Order) -> WindowTree<Wide> {
  windows = numbers(count, order)
  var tree = WindowTree.new(Wide {})
  for group, window in windows { expect tree.add(10 * window, 5) == group }
  expect tree.ends() == windows.map(window => 10 * window + 5)
  tree
}

test "every window is found, whatever order they came in" {
  count = each(0, 1, 15, 16, 17, 30, 31, 32, 200, 5000)
  tree = tree_of(count, each(Order.all))
  for window in 0..count {
    for time in [10 * window, 10 * window + 5] {
      expect tree.end_reaching(u64(time)) == u64(10 * window + 5)
    }
  }

  expect tree.end_reaching(u64(10 * count)) is none
}

test "the tree stays shallow and about half full, even for sorted input" {
  tree = tree_of(5000, each(Order.all))
  expect tree.index.height <= 3
  expect tree.leaves.size <= 5000 / 15 + 1
  expect tree.index.branches.size <= tree.leaves.size / 6 + 1
}

test "a window that has shrunk is passed over" {
  var tree = tree_of(2000, :shuffled)
  for window in 0..1999 {
    start = u64(10 * window)
    group = tree.shrink(tree.place_for(start + 5), Timer { deadline: start, slack: 2 })
    expect tree.end_reaching(start + 2) == start + 2
    expect tree.end_reaching(start + 3) == start + 15
    if window % 100 == 0 { expect tree.ends()[group] == start + 2 }
  }
}

test "an old guess leads to the same place, after leaves have split and windows have shrunk" {
  var tree = tree_of(300, :shuffled)
  timers = List.filled_by(3010, time => Timer { deadline: u64(time), slack: 0 })
  var guesses: List<Size> = List.filled(timers.size, 0)
  tree.find_leaves(timers, edit guesses)

  for window in 0..300 {
    start = u64(10 * window)
    _ = tree.shrink(tree.place_for(start), Timer { deadline: start + 1, slack: 1 })
    tree.add(start + 4, 0)
    tree.add(start + 7, 1)
  }

  for i, timer in timers {
    expect tree.first_reaching(timer.deadline, guesses[i]) == tree.place_for(timer.deadline)
  }
}

test "a window that ends at the last time isn't taken for padding" {
  var tree = tree_of(each(0, 14, 15, 29, 30, 200), :rising)
  expect tree.end_reaching(last_time) is none
  tree.add(last_time, 0)
  for extra in 1..40 { tree.add(last_time - u64(extra), 0) }
  expect tree.end_reaching(last_time) == last_time
}

test "a removed window is passed over, and its times can be used again" {
  count = each(1, 31, 300, 2500)
  var tree = tree_of(count, each(Order.all)), left = numbers(count, :rising)
  for window in numbers(count, each(Order.all), seed: 2) {
    tree.remove(tree.place_for(10 * window))
    at = left.partition_point(other => other < window)
    _ = left.remove(at)

    // This is the first time after the window before it.
    gap = if at == 0 { 0 } else { 10 * left[at - 1] + 6 }
    for time in [gap, 10 * window + 5] {
      expect tree.end_reaching(time) == left.get(at).map(next => 10 * next + 5)
    }

    if at > 0 { expect tree.end_reaching(gap - 1) == gap - 1 }
  }

  for window in numbers(count, :shuffled) { tree.add(7 * window, 6) }
  for window in numbers(count, :rising) { expect tree.end_reaching(7 * window) == 7 * window + 6 }
}

test "an old guess leads to the same place, after its leaf has been removed" {
  var tree = tree_of(600, :shuffled)
  timers = List.filled_by(6010, time => Timer { deadline: u64(time), slack: 0 })
  var guesses: List<Size> = List.filled(timers.size, 0)
  tree.find_leaves(timers, edit guesses)

  for window in numbers(600, each(Order.all)) {
    if window % 300 < 270 { tree.remove(tree.place_for(10 * window)) }
  }

  for window in numbers(200, :shuffled) { tree.add(3000 + window, 0) }
  for i, timer in timers {
    expect tree.first_reaching(timer.deadline, guesses[i]) == tree.place_for(timer.deadline)
  }
}

test "windows at the ends of the clock can be removed" {
  var tree = tree_of(each(1, 30, 200), :rising)
  tree.add(last_time, 0)
  tree.remove(tree.place_for(last_time))
  expect tree.end_reaching(last_time) is none
  while tree.end_reaching(0) is not none { tree.remove(tree.place_for(0)) }
  tree.add(0, last_time)
  expect tree.end_reaching(0) == last_time and tree.end_reaching(last_time) == last_time
}
